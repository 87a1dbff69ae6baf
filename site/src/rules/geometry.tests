fn points(pairs: [(F64, F64)]) -> List<Point> { pairs.map(((x, y)) => Point { x, y }) }

fn square() -> List<Point> { points([(0.0, 0.0), (4.0, 0.0), (4.0, 4.0), (0.0, 4.0)]) }

fn gap_from_square(path: [(F64, F64)]) -> Gap { shortest_gap([square()], points(path)) }

test "the gap to a sloping path is square to it, and not straight up" {
  // The path is 3x + 4y = 53, which is 5 from the corner (4, 4) and 6.25 above it.
  gap = gap_from_square([(-1.0, 14.0), (15.0, 2.0)])
  expect gap.length == 5.0
  expect (gap.from, gap.to) == (Point { x: 4.0, y: 4.0 }, Point { x: 7.0, y: 8.0 })
}

test "the nearest point can be in the middle of an edge" {
  gap = gap_from_square([(-5.0, 9.0), (1.0, 5.0), (9.0, 9.0)])
  expect (gap.from, gap.length) == (Point { x: 1.0, y: 4.0 }, 1.0)
}

test "a path that crosses, touches or lies inside a polygon has no gap" {
  expect gap_from_square([(-1.0, 2.0), (5.0, 2.0)]).length == 0.0
  expect gap_from_square([(-1.0, 4.0), (5.0, 4.0)]).length == 0.0
  expect gap_from_square([(1.0, 2.0), (3.0, 2.0)]).length == 0.0
}

test "a path in a notch is outside the polygon" {
  notched = points([(0.0, 0.0), (8.0, 0.0), (8.0, 8.0), (4.0, 1.0), (0.0, 8.0)])
  expect not encloses(notched, Point { x: 4.0, y: 5.0 })
  expect encloses(notched, Point { x: 1.0, y: 5.0 })
}

test "both halves of an outline that crosses itself are filled" {
  bow_tie = points([(0.0, 0.0), (4.0, 4.0), (4.0, 0.0), (0.0, 4.0)])
  expect encloses(bow_tie, Point { x: 0.5, y: 2.0 }) and encloses(bow_tie, Point { x: 3.5, y: 2.0 })
}

test "what an outline goes round twice is filled too" {
  star = points([(0.0, 10.0), (6.0, -8.0), (-10.0, 3.0), (10.0, 3.0), (-6.0, -8.0)])
  expect encloses(star, Point { x: 0.0, y: 0.0 })
}

test "an area is the same whichever way round it was outlined" {
  expect area(square()) == 16.0 and area(square().reversed()) == 16.0
}

type Coordinate = Int where 0 <= it <= 12
type Spot { x: Coordinate, y: Coordinate }

fn place(spot: Spot) -> Point { Point { x: F64(spot.x), y: F64(spot.y) } }

fn dots(from: Point, to: Point) -> List<Point> {
  List.filled_by(41, i => from.toward(to, F64(i) / 40.0))
}

test "the gap matches a search of many points" (corners: [Spot; 4], bends: [Spot; 3]) {
  (polygon, path) = (corners.map(place), bends.map(place))
  rim = edges(polygon).flat_map(edge => dots(edge.from, edge.to))
  var searched = F64.infinity()
  for dot in dots(path[0], path[1]) + dots(path[1], path[2]) {
    if encloses(polygon, dot) { searched = 0.0 }
    for other in rim { searched = min(searched, dot.distance_to(other)) }
  }

  // The dots are at most 0.43 apart, so the search can be over by that much.
  expect searched - 0.43 <= shortest_gap([polygon], path).length <= searched + 1e-9
}
