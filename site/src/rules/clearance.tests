import ./geometry { Point }
import ./helpers { box, corridor_of, hedge, level_span }
import ./tree { Corner, Growth }

fn forecast(tree: Tree) -> Forecast { corridor_of(level_span).forecast(tree) }

test "a tree under the wire is measured to the lowest one" {
  expect forecast(hedge(1, 5, 0.3)).today == Reading { clearance: 5, worst: 1 }
}

test "a limb above the wire is measured to the highest one" {
  limb = Tree { ..hedge(1, 5, 0), outline: box(29.9, 30.1, 15, 16) }
  expect forecast(limb).today == Reading { clearance: 3.67, worst: 2 }
}

test "a tree past a pole is measured to the end of the wire" {
  beyond = Tree { ..hedge(1, 5, 0), outline: box(66, 70, 1, 4) }
  expect forecast(beyond).today.clearance == 10
}

test "the first year is the first whole one inside the limit" {
  // It has 2 m to go, which takes 6⅔ years.
  expect forecast(hedge(1, 5, 0.3)).first_year == 7
  expect forecast(hedge(1, 5, 0.3)).last.clearance == 2.9
}

test "a tree that's exactly at the limit isn't inside it" {
  expect forecast(hedge(1, 7, 0)).first_year is none
  expect forecast(hedge(1, 7.01, 0)).first_year == 0
  expect forecast(hedge(1, 5, 0.5)).first_year == 5
}

test "the forecast reaches the horizon, and no further" {
  expect forecast(hedge(1, 6.51, 0.01)).first_year == 50
  expect forecast(hedge(1, 6.5, 0.01)).first_year is none
}

test "a tree that shoots past the wire within a year still intrudes" {
  sprout = Tree { ..hedge(1, 5, 5), outline: box(28, 32, 4.9, 5) }
  expect corridor_of(level_span).reading_in(sprout, 10).clearance == 0
}

test "outward growth closes a gap to the side, and raises the top as well" {
  spreading = Growth { up: 0, out: 0.4 }
  beyond = Tree { ..hedge(1, 5, 0), outline: box(66, 70, 10, 14), growth: spreading }
  expect forecast(beyond).first_year == 8
  expect forecast(Tree { ..hedge(1, 6, 0), growth: spreading }).first_year == 3
}

test "the two rates aren't added at the top" {
  tree = Tree { ..hedge(1, 5, 0), growth: Growth { up: 0.5, out: 0.2 } }
  expect corridor_of(level_span).reading_in(tree, 2).clearance == 4
}

type Step = Int where 0 <= it <= 20
type Pace = Int where 0 <= it <= 6

fn drawn_tree(corners: [(Step, Step)], up: Pace, out: Pace) -> Tree {
  outline = corners.map(((x, y)) => Corner {
    along: Meters.units(x * 100 - 500),
    height: Meters.units(y * 80),
  })

  growth = Growth { up: Meters.units(up * 10), out: Meters.units(out * 5) }
  Tree { id: 1, name: "Any", outline, growth }
}

test "clearance never improves with age" (corners: [(Step, Step); 4], up: Pace, out: Pace) {
  (corridor, tree) = (corridor_of(level_span), drawn_tree(corners, up, out))
  for year in 1..=4 {
    expect corridor.reading_in(tree, year).clearance
      <= corridor.reading_in(tree, year - 1).clearance
  }
}

// This model has no strips or paths. It lowers points of the true curve in place of raising the
// crown, and finds how near each comes to the outline. These trees end 15 m from pole A, so it
// only searches the first 22 m of wire.
test "clearance matches a plain search" (corners: [(Step, Step); 3], up: Pace, out: Pace) {
  set_time_limit(120s)
  (corridor, tree) = (corridor_of(Span { ..level_span, slope: 15 }), drawn_tree(corners, up, out))
  polygon = tree.polygon(corridor.span)
  sides = geometry.edges(polygon)
  (padding, lift) = (F64(out) * 0.1, max(F64(up) * 0.2 - F64(out) * 0.1, 0.0))
  var searched = F64.infinity()
  for hanging in corridor.hangings {
    for step in 0..=110 {
      for rung in 0..=4 {
        x = F64(step) * 0.2
        dot = Point { x, y: hanging.wire.height_at(x) - lift * F64(rung) / 4.0 }
        if geometry.encloses(polygon, dot) { searched = 0.0 }
        for side in sides {
          searched = min(searched, side.nearest_to(dot).distance_to(dot))
        }
      }
    }
  }

  // The dots are 0.2 m apart along the wire, and at most 0.3 m apart downward.
  found = meters.exact(corridor.reading_in(tree, 2).clearance)
  expect max(searched - padding, 0.0) - 0.27 <= found <= max(searched - padding, 0.0) + 0.001
}
