import ./helpers { box, corridor_of, hedge, level_span }
import ./tree { Tree }
import ./work_order

fn points(pairs: [(F64, F64)]) -> List<Point> { pairs.map(((x, y)) => Point { x, y }) }

test "clicked corners are kept, as heights above the ground" {
  clicked = points([(10.0, 0.0), (20.0, 2.0), (20.0, 7.0), (10.0, 6.0)])
  expect outline_of(clicked, Span { ..level_span, slope: 10 }) == box(10, 20, 0, 5)
}

test "two points, or three in a row, make no outline" {
  expect outline_of(points([(1.0, 1.0), (5.0, 5.0)]), level_span) is none
  expect outline_of(points([(1.0, 1.0), (3.0, 3.0), (5.0, 5.0)]), level_span) is none
}

test "a traced ring keeps its top, and nearly all of its area" {
  ring = List.filled_by(200, i => {
    angle = (F64(i) * 1.8).to_radians()
    Point { x: 10.0 + 3.0 * angle.sin(), y: 5.0 + 3.0 * angle.cos() }
  })

  kept = thinned(ring)
  expect kept.size == 24 and geometry.bounds(kept).top == 8.0
  expect geometry.area(kept) > 0.98 * geometry.area(ring)
}

test "a slender limb that's inside the limit is referred, however many corners are clicked" {
  // The limb's tip is 2.72 m from the iced wire, and is lower than the crown's uphill end.
  limb = [(22.0, 5.0), (22.8, 5.4), (23.0, 7.35), (23.4, 4.8)]
  top = List.filled_by(12, i => (25.0 + F64(i), 4.6 + F64(i % 2)))
  underside = List.filled_by(12, i => (36.0 - F64(i), 1.0 + F64(i % 2)))
  hillside = Span { ..level_span, slope: 20 }
  clicked = (limb + top + underside).map(((x, height)) => hillside.point_at(x, height))
  tree = Tree { ..hedge(1, 5, 0.4), outline: outline_of(clicked, hillside) else panic("it's big") }
  job = work_order.jobs([tree], corridor_of(hillside), 4)[0]
  expect (job.action, job.forecast.today.clearance) == (:refer, 2.72)
}
