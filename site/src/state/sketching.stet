// Outlining a new crown, by clicking its corners or by tracing round it.
import widgets/toasts
import ../rules/geometry { Point }
import ../rules/sketch
import ../rules/tree { Growth }
import ./document
import ./trees
import ./viewing

// These are in pixels: how far apart traced points are, and how near the first one closes the loop.
const spacing = 6.0
const closing_reach = 12.0

// A middling rate, which the planner is asked to correct.
const first_growth = Growth { up: 0.4, out: 0.15 }

// It's none when no crown is being outlined.
pub var points: List<Point>? = none

var is_tracing = false

pub live is_active = @points is not none

// Outlines are of the trees as surveyed, so the picture goes back to them.
pub fn start() {
  viewing.select(none)
  viewing.show_year(0)
  viewing.show_trimmed(false)
  (@points, @is_tracing) = ([], false)
}

pub fn cancel() { (@points, @is_tracing) = (none, false) }

pub fn press(point: Point, pixel: F64) {
  @is_tracing = true
  trace(point, pixel)
}

pub fn trace(point: Point, pixel: F64) {
  if @is_tracing and edit @points is some(drawn) {
    if drawn.last() is some(last) and last.distance_to(point) < spacing * pixel { return }
    drawn.push(point)
  }
}

pub fn interrupt() { @is_tracing = false }

// Letting go back at the start closes the outline, and that last point isn't a corner.
pub fn lift(pixel: F64) {
  if not replace(edit @is_tracing, false) { return }
  drawn = copy (@points else return)
  if drawn.size > 3 and drawn[0].distance_to(drawn[drawn.size - 1]) < closing_reach * pixel {
    take_back()
    finish()
  }
}

pub fn take_back() {
  if edit @points is some(drawn) { _ = drawn.pop() }
}

pub fn finish() {
  outline = sketch.outline_of(@points else return, document.current.span) else {
    toasts.show("An outline needs at least three corners, with some room between them.")
    return
  }

  cancel()
  trees.add("New tree", outline, first_growth)
  toasts.show("Outlined. Now check how fast it grows, under Tree.")
}
