// Shaping a crown's outline. Each change stops at the edge of what an outline can hold.
import ./geometry { Point }
import ./meters { Meters }
import ./span { Along, Span }
import ./tree { Corner, Outline, most_corners }

pub type TreeHeight = Meters where 0.5 <= it <= 80, "must be from 0.5 to 80 m"
pub type TreeWidth = Meters where 0.5 <= it <= 60, "must be from 0.5 to 60 m"

const leftmost: Along = -100
const rightmost: Along = 400

pub data Extent { left: Along, right: Along, top: Meters }

pub fn Extent.middle(self) -> Along { (@left + @right).div(2, :down) }

pub fn Extent.width(self) -> Meters { @right - @left }

// A crown that ends exactly at a pole isn't past it.
pub fn Extent.is_past_pole_a(self) -> Bool { @left < 0 }

pub fn Extent.is_past_pole_b(self, span: Span) -> Bool { @right > span.length }

pub fn extent(outline: Outline) -> Extent {
  var found = Extent { left: rightmost, right: leftmost, top: 0 }
  for corner in outline {
    (found.left, found.right) = (min(found.left, corner.along), max(found.right, corner.along))
    found.top = max(found.top, corner.height)
  }

  found
}

pub fn corner_at(along: Meters, height: Meters) -> Corner {
  Corner { along: along.clamp(leftmost, rightmost), height: height.clamp(0, 80) }
}

pub fn corner_near(point: Point, span: Span) -> Corner {
  corner_at(meters.nearest(point.x), meters.nearest(span.height_of(point)))
}

pub fn shifted(outline: Outline, by: Meters) -> Outline {
  now = extent(outline)
  allowed = by.clamp(leftmost - now.left, rightmost - now.right)
  outline.map(corner => Corner { ..corner, along: corner.along + allowed })
}

// A flat outline has no proportions to keep, so all of it goes to the new size.
fn scaled(length: Meters, from: Meters, to: Meters) -> Meters {
  if from == 0 { to } else { (length * to.units).div(from.units, :half_up) }
}

// The whole tree is scaled from the ground up.
pub fn with_height(outline: Outline, height: TreeHeight) -> Outline {
  top = extent(outline).top
  outline.map(corner => corner_at(corner.along, scaled(corner.height, top, height)))
}

pub fn with_width(outline: Outline, width: TreeWidth) -> Outline {
  now = extent(outline)
  if now.width() == 0 { return outline }
  left = now.middle() - width.div(2, :down)
  outline.map(corner => {
    corner_at(left + scaled(corner.along - now.left, now.width(), width), corner.height)
  })
}

// Adds a corner in the middle of the edge that starts at `position`, if there's room for one.
pub fn split_edge(outline: Outline, position: Size) -> Outline? {
  if outline.size == most_corners { return none }
  (from, to) = (try outline.get(position), outline[(position + 1) % outline.size])
  middle = corner_at((from.along + to.along).div(2, :down), (from.height + to.height).div(2, :down))
  Outline.of(outline[..position + 1] + [middle] + outline[position + 1..])
}

// It's none if that would leave too few corners.
pub fn without_corner(outline: Outline, position: Size) -> Outline? {
  if position >= outline.size { return none }
  Outline.of(outline[..position] + outline[position + 1..])
}

// The middle of the longest stretch between the poles that has no tree's middle in it.
pub fn roomiest_place(outlines: [Outline], span: Span) -> Along {
  middles = outlines.map(it => extent(it).middle()).filter(middle => 0 < middle < span.length)
  var best: (Meters, Meters) = (0, 0), previous: Meters = 0
  for stop in middles.sorted() + [span.length] {
    if stop - previous > best.1 - best.0 { best = (previous, stop) }
    previous = stop
  }

  (best.0 + best.1).div(2, :down)
}
