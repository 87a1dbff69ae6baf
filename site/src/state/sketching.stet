// Outlining a new crown, by clicking its corners or by tracing round it.
import widgets/toasts
import ../press/dragging
import ../rules/geometry { Point }
import ../rules/sketch
import ../rules/tree { Growth }
import ./document
import ./trees
import ./viewing

// These are in pixels: how far apart traced points are, and how near the first one closes the loop.
const spacing = 6.0
const closing_reach = 12.0

// A middling rate, which the planner is asked to correct.
const first_growth = Growth { up: 0.4, out: 0.15 }

// It's none when no crown is being outlined.
pub var points: List<Point>? = none

// What the pointer is doing. A press that slips a little is still just one corner.
type Stroke = lifted | pressed | tracing

var stroke = Stroke.lifted

pub live is_active = @points is not none

// Outlines are of the trees as surveyed, so the picture goes back to them.
pub fn start() {
  dragging.cancel()
  viewing.select(none)
  viewing.show_year(0)
  viewing.show_trimmed(false)
  (@points, @stroke) = ([], :lifted)
}

pub fn cancel() { (@points, @stroke) = (none, :lifted) }

pub fn press(point: Point) {
  @stroke = :pressed
  if edit @points is some(drawn) { drawn.push(point) }
}

pub fn trace(point: Point, pixel: F64) {
  if @stroke != :lifted and edit @points is some(drawn) {
    if drawn.last() is some(last) and last.distance_to(point) < spacing * pixel { return }
    drawn.push(point)
    @stroke = :tracing
  }
}

pub fn interrupt() { @stroke = :lifted }

// Letting go back at the start closes the outline.
pub fn lift(point: Point, pixel: F64) {
  ended = replace(edit @stroke, :lifted)
  if ended == :lifted { return }
  if ended == :tracing and edit @points is some(drawn) and drawn.last() != point {
    drawn.push(point)
  }

  if has_come_back(@points else return, closing_reach * pixel) { finish() }
}

// An outline that has never left its start may have more corners to come, however near they are.
fn has_come_back(drawn: [Point], reach: F64) -> Bool {
  drawn.size > 3
    and drawn[0].distance_to(drawn[drawn.size - 1]) < reach
    and drawn.any(point => drawn[0].distance_to(point) >= reach)
}

pub fn take_back() {
  if edit @points is some(drawn) { _ = drawn.pop() }
}

pub fn finish() {
  outline = sketch.outline_of(@points else return, document.current.span) else {
    toasts.show("An outline needs at least three corners, with some room between them.")
    return
  }

  cancel()
  trees.add("New tree", outline, first_growth)
  toasts.show("Outlined. Now check how fast it grows, under Tree.")
}
