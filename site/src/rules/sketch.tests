import ./helpers { box, corridor_of, fresh, hedge, level_span }
import ./plain_search
import ./span { Slope }
import ./tree { Tree }
import ./work_order

fn points(pairs: [(F64, F64)]) -> List<Point> { pairs.map(((x, y)) => Point { x, y }) }

test "clicked corners are kept, as heights above the ground" {
  clicked = points([(10.0, 0.0), (20.0, 2.0), (20.0, 7.0), (10.0, 6.0)])
  expect outline_of(clicked, Span { ..level_span, slope: 10 }) == box(10, 20, 0, 5)
}

test "two points, or three in a row, make no outline" {
  expect outline_of([], level_span) is none
  expect outline_of(points([(1.0, 1.0), (5.0, 5.0)]), level_span) is none
  expect outline_of(points([(1.0, 1.0), (3.0, 3.0), (5.0, 5.0)]), level_span) is none
}

test "a traced ring keeps its top, and gains little area" {
  ring = List.filled_by(200, i => {
    angle = (F64(i) * 1.8).to_radians()
    Point { x: 10.0 + 3.0 * angle.sin(), y: 5.0 + 3.0 * angle.cos() }
  })

  kept = thinned(ring, level_span)
  expect kept.size == 24 and geometry.bounds(kept).top == 8.0
  expect geometry.area(ring) <= geometry.area(kept) < 1.02 * geometry.area(ring)
}

test "a slender limb that's inside the limit is referred, however many corners are clicked" {
  // The limb's tip is 2.72 m from the iced wire, and is lower than the crown's uphill end.
  limb = [(22.0, 5.0), (22.8, 5.4), (23.0, 7.35), (23.4, 4.8)]
  top = List.filled_by(12, i => (25.0 + F64(i), 4.6 + F64(i % 2)))
  underside = List.filled_by(12, i => (36.0 - F64(i), 1.0 + F64(i % 2)))
  hillside = Span { ..level_span, slope: 20 }
  clicked = (limb + top + underside).map(((x, height)) => hillside.point_at(x, height))
  tree = Tree { ..hedge(1, 5, 0.4), outline: outline_of(clicked, hillside) else panic("it's big") }
  job = work_order.jobs([tree], corridor_of(hillside), 4, fresh)[0]
  expect (job.action, job.forecast.at_survey.clearance) == (:refer, 2.72)
}

type Reach = Int where 50 <= it <= 500
type Count = Int where 25 <= it <= 90
type Turn = Int where 360 <= it <= 500

// A ragged line round a middle that's 10 m up, with each point's reach in centimeters. It may go
// either way, and on past its start. A scribble visits the same points in no order.
type Drawing {
  reaches: [Reach; 90],
  count: Count,
  turn: Turn,
  is_clockwise: Bool,
  is_scribble: Bool,
}

fn Drawing.points(self, span: Span) -> List<Point> {
  List.filled_by(@count, i => {
    step = if @is_scribble { i * i } else { i }
    angle = (F64(step * @turn) / F64(@count)).to_radians() * if @is_clockwise { -1.0 } else { 1.0 }
    reach = F64(@reaches[i]) / 100.0
    span.point_at(30.0 + reach * angle.cos(), 10.0 + reach * angle.sin())
  })
}

test "every point that's drawn is in the crown, which is no higher or wider than they are" (
  drawing: Drawing,
  slope: Slope,
) {
  set_time_limit(120s)
  span = Span { ..level_span, slope }
  drawn = drawing.points(span)
  outline = outline_of(drawn, span) else {
    expect geometry.area(drawn) < 0.25
    return
  }

  crown = plain_search.corners(Tree { ..hedge(1, 5, 0), outline }, span)

  // Corners are rounded to the centimeter.
  for point in drawn {
    expect plain_search.distance_from(crown, point.x, point.y) <= 0.01
  }

  (got, wanted) = (geometry.bounds(crown), geometry.bounds(drawn))
  expect got.left.is_near(wanted.left, 0.01) and got.right.is_near(wanted.right, 0.01)
  expect got.top.is_near(wanted.top, 0.01) and got.bottom.is_near(wanted.bottom, 0.01)
}

fn expect_kept_above_ground(drawing: Drawing, slope: Slope) {
  span = Span { ..level_span, slope }
  drawn = drawing.points(span).map(point => point.raised(-9.0))
  outline = outline_of(drawn, span) else return
  crown = plain_search.corners(Tree { ..hedge(1, 5, 0), outline }, span)
  for point in drawn.filter(it => span.height_of(it) >= 0.0) {
    expect plain_search.distance_from(crown, point.x, point.y) <= 0.01
  }
}

test "an outline that dips under the ground keeps every point that's above it" (
  drawing: Drawing,
  slope: Slope,
) {
  set_time_limit(120s)
  expect_kept_above_ground(drawing, slope)
}

test "a low shoot is kept, though the corners beside it are under the ground" {
  var reaches: [Reach; 90] = [50; 90]
  for (i, reach) in [(63, 214), (64, 207), (65, 184), (66, 155), (69, 52), (72, 194)] {
    reaches[i] = reach
  }

  expect_kept_above_ground(
    Drawing { reaches, count: 89, turn: 464, is_clockwise: false, is_scribble: false },
    0,
  )
}

test "a scribble that goes over the same few points keeps them all" {
  reaches: [Reach; 90] = [50; 90]
  var drawing = Drawing { reaches, count: 90, turn: 500, is_clockwise: true, is_scribble: true }
  for i in [80, 82, 83] { drawing.reaches[i] = 51 }
  drawn = drawing.points(Span { ..level_span, slope: 1 })
  crown = thinned(drawn, level_span)
  for point in drawn {
    expect plain_search.distance_from(crown, point.x, point.y) < 0.001
  }
}

test "corners that are clicked out of order still make an outline" {
  hourglass = points([(10.0, 2.0), (16.0, 2.0), (10.0, 8.0), (16.0, 8.0)])
  expect outline_of(hourglass, level_span) is not none
}

type Strokes = Int where 50 <= it <= 1500
type Beat = Int where 10 <= it <= 99

// The pointer swings across and up at different paces, as when a crown is colored in.
fn colored_in(strokes: Strokes, beat: Beat) -> List<Point> {
  List.filled_by(strokes, i => {
    time = F64(i) * 0.09
    Point {
      x: 30.0 + 4.0 * time.sin() * (0.6 + 0.4 * (time * 0.031).cos()),
      y: 7.0 + 4.0 * (time * F64(beat) / 100.0).cos() * (0.6 + 0.4 * (time * 0.047).sin()),
    }
  })
}

test "a crown that's colored in is taken" {
  (strokes, beat) = each((600, 83), (699, 10))
  expect outline_of(colored_in(strokes, beat), level_span) is not none
}

test "however long a crown is colored in for, all of it is taken" (strokes: Strokes, beat: Beat) {
  set_time_limit(120s)
  drawn = colored_in(strokes, beat)
  outline = outline_of(drawn, level_span) else {
    expect geometry.area(drawn) < 0.25
    return
  }

  crown = plain_search.corners(Tree { ..hedge(1, 5, 0), outline }, level_span)
  for point in drawn {
    expect plain_search.distance_from(crown, point.x, point.y) <= 0.01
  }
}
