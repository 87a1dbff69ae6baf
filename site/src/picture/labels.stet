// Keeping labels from covering each other.
import ../rules/geometry { Bounds, Point }

// About how wide a label's letters are, in pixels.
pub const letter_width = 7.5

// Where a label belongs, and where else it may go, best first.
pub data Label { home: Bounds, others: List<Bounds> }

pub fn box_round(middle: Point, width: F64, height: F64) -> Bounds {
  Bounds {
    left: middle.x - width / 2.0,
    right: middle.x + width / 2.0,
    bottom: middle.y - height / 2.0,
    top: middle.y + height / 2.0,
  }
}

fn is_free(box: Bounds, taken: [Bounds]) -> Bool {
  taken.all(
    it => it.right <= box.left
      or box.right <= it.left
      or it.top <= box.bottom
      or box.top <= it.bottom
  )
}

// Each label in turn takes the best place that's free. If there's none, it stays at home.
pub fn spread(labels: [Label]) -> List<Bounds> {
  var taken = List<Bounds>()
  for label in labels {
    place = ([label.home] + label.others).first_where(box => is_free(box, taken)) else label.home
    taken.push(place)
  }

  taken
}

pub fn are_apart(boxes: [Bounds]) -> Bool {
  for i, box in boxes {
    if not is_free(box, boxes[..i]) { return false }
  }

  true
}
