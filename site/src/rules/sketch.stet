// Turning the points that someone clicks or traces into an outline.
import ./geometry { Point }
import ./outline
import ./span { Span }
import ./tree { Outline }

// A traced line is thinned to this many corners, which leaves room to drag each and to add more.
const most_traced = 24

// In square meters. Anything smaller is a slip of the hand.
const least_size = 0.25

// How much of the shape would be lost or gained without the corner at this position.
fn importance(points: [Point], position: Size) -> F64 {
  before = points[(position + points.size - 1) % points.size]
  geometry.area([before, points[position], points[(position + 1) % points.size]])
}

// The highest corner is never dropped, since it's usually the one that's nearest the wire.
fn thinned(points: [Point]) -> List<Point> {
  var kept: List<Point> = points
  top = geometry.bounds(points).top
  while kept.size > most_traced {
    highest = kept.find_where(point => point.y == top)
    var least = if highest == 0 { 1 } else { 0 }
    for i in 0..kept.size {
      if highest != i and importance(kept, i) < importance(kept, least) { least = i }
    }

    _ = kept.remove(least)
  }

  kept
}

// It's none if there are too few points, or they enclose next to nothing.
pub fn outline_of(points: [Point], span: Span) -> Outline? {
  if points.size < 3 or geometry.area(points) < least_size { return none }
  Outline.of(thinned(points).map(point => outline.corner_near(point, span)))
}
