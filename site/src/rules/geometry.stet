// Plane geometry for a side view of the span. Everything is in meters, with x along the line and y
// upward.

pub data Point { x: F64, y: F64 }
pub data Segment { from: Point, to: Point }
pub data Bounds { left: F64, right: F64, bottom: F64, top: F64 }

// The nearest two points of two shapes, and how far apart they are. That includes any distance
// across the line, which the side view doesn't show.
pub data Gap { from: Point, to: Point, length: F64 }

pub fn Point.distance_to(self, other: Point) -> F64 {
  (across, up) = (other.x - @x, other.y - @y)
  (across * across + up * up).sqrt()
}

pub fn Point.raised(self, by: F64) -> Point { Point { x: @x, y: @y + by } }

// The point that's this share of the way to another.
pub fn Point.toward(self, other: Point, share: F64) -> Point {
  Point { x: @x + (other.x - @x) * share, y: @y + (other.y - @y) * share }
}

pub fn Gap.between(from: Point, to: Point) -> Gap { Gap { from, to, length: from.distance_to(to) } }

pub fn shorter(a: Gap, b: Gap) -> Gap {
  if b.length < a.length { b } else { a }
}

// Positive if the point is to the left of someone who walks along the segment.
fn Segment.side_of(self, point: Point) -> F64 {
  (@to.x - @from.x) * (point.y - @from.y) - (@to.y - @from.y) * (point.x - @from.x)
}

pub fn Segment.nearest_to(self, point: Point) -> Point {
  (across, up) = (@to.x - @from.x, @to.y - @from.y)
  length_squared = across * across + up * up
  if length_squared == 0.0 { return @from }
  share = ((point.x - @from.x) * across + (point.y - @from.y) * up) / length_squared
  @from.toward(@to, share.clamp(0.0, 1.0))
}

pub fn Segment.passes_over(self, point: Point) -> Bool {
  (@from.x < point.x < @to.x and @side_of(point) < 0.0)
    or (@to.x < point.x < @from.x and @side_of(point) > 0.0)
}

// Where the lines through two segments meet, if they aren't parallel.
pub fn Segment.meeting(self, other: Segment) -> Point? {
  (start, end) = (other.side_of(@from), other.side_of(@to))
  if start == end { none } else { @from.toward(@to, start / (start - end)) }
}

fn Segment.crossing(self, other: Segment) -> Point? {
  (start, end) = (other.side_of(@from), other.side_of(@to))
  if start * end >= 0.0 or @side_of(other.from) * @side_of(other.to) >= 0.0 { return none }
  @meeting(other)
}

// Two segments that don't cross are nearest at an end of one of them.
fn Segment.gap_to(self, other: Segment) -> Gap {
  if @crossing(other) is some(point) { return Gap.between(point, point) }
  var gap = Gap.between(@from, other.nearest_to(@from))
  gap = shorter(gap, Gap.between(@to, other.nearest_to(@to)))
  gap = shorter(gap, Gap.between(@nearest_to(other.from), other.from))
  shorter(gap, Gap.between(@nearest_to(other.to), other.to))
}

// The sides of a polygon, including the one from its last corner back to its first.
pub fn edges(polygon: [Point]) -> List<Segment> {
  List.filled_by(polygon.size, i => Segment {
    from: polygon[i],
    to: polygon[(i + 1) % polygon.size],
  })
}

pub fn bounds(points: [Point]) -> Bounds {
  far = F64.infinity()
  var box = Bounds { left: far, right: -far, bottom: far, top: -far }
  for point in points { box.take_in(point) }
  box
}

pub fn bounds_of_all(polygons: [List<Point>]) -> Bounds {
  var box = bounds([])
  for polygon in polygons {
    for point in polygon { box.take_in(point) }
  }

  box
}

fn Bounds.take_in(edit self, point: Point) {
  (@left, @right) = (min(@left, point.x), max(@right, point.x))
  (@bottom, @top) = (min(@bottom, point.y), max(@top, point.y))
}

pub fn Segment.bounds(self) -> Bounds { bounds([@from, @to]) }

pub fn Bounds.has(self, point: Point) -> Bool {
  @left <= point.x <= @right and @bottom <= point.y <= @top
}

// A quick test that's true only if all of a segment is at least this far from the box.
pub fn Bounds.is_farther(self, from: Point, to: Point, distance: F64) -> Bool {
  across = max(max(@left - max(from.x, to.x), min(from.x, to.x) - @right), 0.0)
  up = max(max(@bottom - max(from.y, to.y), min(from.y, to.y) - @top), 0.0)
  across * across + up * up >= distance * distance
}

// This goes by the winding number, as SVG does, so an outline that crosses itself is measured just
// as it's drawn.
pub fn encloses(polygon: [Point], point: Point) -> Bool {
  var turns = 0
  for edge in edges(polygon) {
    side = edge.side_of(point)
    if edge.from.y <= point.y < edge.to.y and side > 0.0 { turns += 1 }
    if edge.to.y <= point.y < edge.from.y and side < 0.0 { turns -= 1 }
  }

  turns != 0
}

fn gap_from_point(point: Point, path: [Point]) -> Gap {
  var best = Gap.between(point, path[0])
  for i in 1..path.size {
    best = shorter(
      best,
      Gap.between(point, Segment { from: path[i - 1], to: path[i] }.nearest_to(point)),
    )
  }

  best
}

fn highest_corner(polygons: [List<Point>]) -> Point? {
  var highest: Point? = none
  for polygon in polygons {
    for corner in polygon {
      if corner.y > (highest?.y else -F64.infinity()) { highest = corner }
    }
  }

  highest
}

// The shortest way from some filled polygons to a path. It's endless if there are no corners, and
// has no length if they touch.
pub fn shortest_gap(polygons: [List<Point>], path: [Point]) -> Gap {
  require path.size >= 2

  // The highest corner is usually about the nearest, so starting there rules out most of the rest.
  start = path[0]
  top = highest_corner(polygons) else return Gap { from: start, to: start, length: F64.infinity() }
  var best = gap_from_point(top, path)
  whole = bounds_of_all(polygons)
  var near = List<Segment>()
  for i in 1..path.size {
    if whole.is_farther(path[i - 1], path[i], best.length) { continue }
    near.push(Segment { from: path[i - 1], to: path[i] })
  }

  for polygon in polygons {
    if best.length == 0.0 { break }
    box = bounds(polygon)

    // A path that starts inside a polygon may never cross its edge.
    if box.has(start) and encloses(polygon, start) { return Gap.between(start, start) }
    for segment in near {
      if box.is_farther(segment.from, segment.to, best.length) { continue }
      around = segment.bounds()
      for i, from in polygon {
        to = polygon[(i + 1) % polygon.size]
        if around.is_farther(from, to, best.length) { continue }
        best = shorter(best, Segment { from, to }.gap_to(segment))
      }
    }
  }

  best
}

// The smallest polygon without hollows that holds all of the points.
pub fn hull(points: [Point]) -> List<Point> {
  in_order = points.sorted_by(point => (point.x, point.y))
  left_turns(in_order) + left_turns(in_order.reversed())
}

// One side of a hull, without its last corner, which starts the other side.
fn left_turns(points: [Point]) -> List<Point> {
  var side = List<Point>()
  for point in points {
    while side is [.., from, to] and Segment { from, to }.side_of(point) <= 0.0 { _ = side.pop() }
    side.push(point)
  }

  _ = side.pop()
  side
}

// How much of a level line is inside the polygon, going by the winding number as `encloses` does.
fn width_at(sides: [Segment], y: F64) -> F64 {
  crossings = sides.filter(side => (side.from.y <= y) != (side.to.y <= y)).map(side => {
    point = side.from.toward(side.to, (y - side.from.y) / (side.to.y - side.from.y))
    (point.x, if side.from.y <= y { 1 } else { -1 })
  })

  var width = 0.0, turns = 0, previous = 0.0
  for (x, turn) in crossings.sorted_by(it => it.0) {
    if turns != 0 { width += x - previous }
    (turns, previous) = (turns + turn, x)
  }

  width
}

// The area that's filled in under a level line, even if the outline crosses itself. Between the
// heights of its corners and crossings, a polygon's width changes steadily.
pub fn area_below(polygon: [Point], level: F64) -> F64 {
  sides = edges(polygon)
  var marks: List<Point> = polygon
  for i, side in sides {
    marks.append(sides[..i].filter_map(other => side.crossing(other)))
  }

  heights = marks.map(mark => min(mark.y, level)).sorted_by(y => y)
  var total = 0.0
  for i in 1..heights.size {
    total += width_at(sides, (heights[i - 1] + heights[i]) / 2.0) * (heights[i] - heights[i - 1])
  }

  total
}

pub fn area(polygon: [Point]) -> F64 { area_below(polygon, F64.infinity()) }
