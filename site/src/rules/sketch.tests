import ./helpers { box, level_span }

fn points(pairs: [(F64, F64)]) -> List<Point> { pairs.map(((x, y)) => Point { x, y }) }

test "clicked corners are kept, as heights above the ground" {
  clicked = points([(10.0, 0.0), (20.0, 2.0), (20.0, 7.0), (10.0, 6.0)])
  expect outline_of(clicked, Span { ..level_span, slope: 10 }) == box(10, 20, 0, 5)
}

test "two points, or three in a row, make no outline" {
  expect outline_of(points([(1.0, 1.0), (5.0, 5.0)]), level_span) is none
  expect outline_of(points([(1.0, 1.0), (3.0, 3.0), (5.0, 5.0)]), level_span) is none
}

test "a traced ring keeps its top, and nearly all of its area" {
  ring = List.filled_by(200, i => {
    angle = (F64(i) * 1.8).to_radians()
    Point { x: 10.0 + 3.0 * angle.sin(), y: 5.0 + 3.0 * angle.cos() }
  })

  kept = thinned(ring)
  expect kept.size == 24 and geometry.bounds(kept).top == 8.0
  expect geometry.area(kept) > 0.98 * geometry.area(ring)
}
