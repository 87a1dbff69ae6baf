// Turning the points that someone clicks or traces into an outline.
import ./geometry { Point, Segment }
import ./outline
import ./span { Span }
import ./tree { Corner, Outline, most_corners }

// A traced line is thinned toward this many corners, which leaves room to drag each and add more.
const most_traced = 24

// In meters. Once the corners fit in an outline, thinning stops before a bigger change than this.
const slight = 0.1

// This many points go about once round the whole picture, so a longer line is a scribble.
const longest_trace = 600

// In square meters. Anything smaller is a slip of the hand.
const least_size = 0.25

// A point this near to the crown is on its edge, give or take a float's last digits.
const touching = 1e-6

// A way to save a corner. The one at `position` goes, and the next moves to `next`, which may be
// where it is already. That adds or takes away the triangle `change`.
data Saving { position: Size, next: Point, change: [Point; 3] }

// How far the outline moves.
fn Saving.size(self) -> F64 {
  Segment { from: @change[0], to: @change[2] }.nearest_to(@change[1]).distance_to(@change[1])
}

// A corner can be skipped. Or the edge that starts at it can go, if the edges on either side run on
// until they meet, which is the only way to save a corner of a round crown without cutting into it.
fn savings(corners: [Point]) -> List<Saving> {
  sides = geometry.edges(corners)
  var found = List<Saving>()
  for position, side in sides {
    (before, after) =
      (sides[(position + sides.size - 1) % sides.size], sides[(position + 1) % sides.size])
    found.push(Saving { position, next: side.to, change: [before.from, side.from, side.to] })
    if before.meeting(after) is some(next) {
      found.push(Saving { position, next, change: [side.from, next, side.to] })
    }
  }

  found
}

// Makes the smallest change that keeps every drawn point in the crown, since any of them may be the
// one that's nearest the wire. Nor does the crown get higher or wider than it was drawn, or go
// under the ground.
fn with_a_corner_fewer(corners: [Point], drawn: [Point], span: Span) -> List<Point>? {
  box = geometry.bounds(drawn)
  for saving in savings(corners).sorted_by(it => it.size()) {
    if corners.size <= most_corners and saving.size() > slight { break }
    if not box.has(saving.next) or span.height_of(saving.next) < -touching { continue }
    var fewer: List<Point> = corners
    fewer[(saving.position + 1) % fewer.size] = saving.next
    _ = fewer.remove(saving.position)
    changed = geometry.bounds(saving.change)
    at_risk = drawn.filter(point => not changed.is_farther(point, point, 2.0 * touching))
    if at_risk.all(point => covers(fewer, point)) { return fewer }
  }

  none
}

fn covers(crown: List<Point>, point: Point) -> Bool {
  geometry.shortest_gap([crown], [point, point]).length <= touching
}

fn thinned(drawn: [Point], span: Span) -> List<Point> {
  var corners: List<Point> = drawn
  while corners.size > most_traced {
    corners = with_a_corner_fewer(corners, drawn, span) else break
  }

  corners
}

// A scribble has too many holes and hollows to keep, so they're filled in.
fn corners_for(drawn: [Point], span: Span) -> List<Point> {
  if drawn.size <= longest_trace {
    corners = thinned(drawn, span)
    if corners.size <= most_corners { return corners }
  }

  thinned(geometry.hull(drawn), span)
}

// A place that's clicked twice in a row, or both first and last, needs only one corner.
fn without_repeats(corners: [Corner]) -> List<Corner> {
  var kept = List<Corner>()
  for i, corner in corners {
    if corner != corners[(i + 1) % corners.size] { kept.push(corner) }
  }

  kept
}

// It's none if there are too few points, or they enclose next to nothing.
pub fn outline_of(points: [Point], span: Span) -> Outline? {
  if points.size < 3 or geometry.area(points) < least_size { return none }
  drawn = points.map(point => Point { ..point, y: max(point.y, span.ground_at(point.x)) })
  Outline.of(
    without_repeats(corners_for(drawn, span).map(point => outline.corner_near(point, span)))
  )
}
