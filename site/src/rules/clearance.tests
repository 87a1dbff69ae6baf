import ./helpers { box, corridor_of, figures, hedge, level_span, pincer, upright }
import ./plain_search
import ./plain_wire
import ./sites { GridCrown, Shrub, Site }
import ./span { Figures }
import ./tree { Corner, CrownHeight, Growth }

fn forecast(tree: Tree) -> Forecast { corridor_of(level_span).forecast(tree) }

test "a tree under the wire is measured to the lowest one" {
  expect forecast(hedge(1, 5, 0.3)).at_survey == Reading { clearance: 5, worst: 1 }
}

test "a limb above the wire is measured to the highest one" {
  limb = Tree { ..hedge(1, 5, 0), outline: box(29.9, 30.1, 15, 16) }
  expect forecast(limb).at_survey == Reading { clearance: 3.67, worst: 2 }
}

test "the worst condition is found afresh for each year" {
  expect forecast(pincer()).at_survey == Reading { clearance: 3.67, worst: 2 }
  expect forecast(pincer()).last == Reading { clearance: 2.5, worst: 1 }
}

test "a tree past a pole is measured to the end of the wire" {
  beyond = Tree { ..hedge(1, 5, 0), outline: box(66, 70, 1, 4) }
  expect forecast(beyond).at_survey.clearance == 10
}

test "a crown between any two wires has no clearance, and names a wire only if it touches one" {
  // The wires are 10 m, 11 m and 11.32 m up.
  (base, top, clearance, worst): (CrownHeight, CrownHeight, Meters, Size?) = each(
    (9.5, 9.9, 0.1, 1),
    (9.5, 10.5, 0, 1),
    (10.4, 10.6, 0, none),
    (10.5, 11.1, 0, 0),
    (11.1, 11.2, 0, none),
    (11.5, 12, 0.17, 2),
  )
  corners = box(29.9, 30.1, base, top)
  outline = if each(true, false) { corners } else { corners.reversed() }
  expect forecast(upright(outline, 0)).at_survey == Reading { clearance, worst }
}

test "past a pole, nothing is between the wires" {
  // If the wires went on, they'd be from 12.5 to 13.6 m up at each of these.
  beyond = each(box(70, 71, 13, 13.1), box(-11, -10, 13, 13.1))
  expect forecast(upright(beyond, 0)).at_survey.clearance == 10.04
}

test "the first year is the first whole one inside the limit" {
  // It has 2 m to go, which takes 6⅔ years.
  expect forecast(hedge(1, 5, 0.3)).first_year == 7
  expect forecast(hedge(1, 5, 0.3)).last.clearance == 2.9
}

test "a tree that's exactly at the limit isn't inside it" {
  expect forecast(hedge(1, 7, 0)).first_year is none
  expect forecast(hedge(1, 7.01, 0)).first_year == 0
  expect forecast(hedge(1, 5, 0.5)).first_year == 5
}

test "the forecast reaches the horizon, and no further" {
  expect forecast(hedge(1, 6.51, 0.01)).first_year == 50
  expect forecast(hedge(1, 6.5, 0.01)).first_year is none
}

test "a tree that shoots past the wire within a year still intrudes" {
  sprout = Tree { ..hedge(1, 5, 5), outline: box(28, 32, 4.9, 5) }
  expect corridor_of(level_span).reading_in(sprout, 10).clearance == 0
}

test "outward growth closes a gap to the side, and raises the top as well" {
  spreading = Growth { up: 0, out: 0.4 }
  beyond = Tree { ..hedge(1, 5, 0), outline: box(66, 70, 10, 14), growth: spreading }
  expect forecast(beyond).first_year == 8
  expect forecast(Tree { ..hedge(1, 6, 0), growth: spreading }).first_year == 3
}

test "the two rates aren't added at the top" {
  tree = Tree { ..hedge(1, 5, 0), growth: Growth { up: 0.5, out: 0.2 } }
  expect corridor_of(level_span).reading_in(tree, 2).clearance == 4
}

// Some of these corners are right under the end of the wire.
fn by_pole_a(crown: GridCrown) -> Tree { crown.tree(-5, 1, 0.8) }

test "clearance never improves with age" (crown: GridCrown) {
  (corridor, tree) = (corridor_of(level_span), by_pole_a(crown))
  for year in 1..=4 {
    expect corridor.reading_in(tree, year).clearance
      <= corridor.reading_in(tree, year - 1).clearance
  }
}

// The search is at most 0.5 mm over, and the wire's path strays by at most 0.5 mm either way. So a
// clearance can only differ from the searched one, rounded down, within a millimeter of a step.
fn expect_as_searched(span: Span, given: Figures, tree: Tree, year: Year) {
  (crown, hangings) = (tree.crown_in(span, year), span.hangings(given))
  (corners, curves) = (plain_search.corners(tree, span), plain_wire.curves(span, given))
  var least = F64.infinity()
  for i, curve in curves {
    searched = plain_search.distance(corners, tree.growth, year, curve)
    least = min(least, searched)
    expect searched - 0.001 <= crown.gap_to(hangings[i].path).length <= searched + 0.00051
    expect searched - 0.011 <= meters.exact(distance(crown, hangings[i])) <= searched + 0.00051
  }

  if corners.any(it => plain_wire.passes_through(curves, it.x, it.y)) { least = 0.0 }
  reading = Corridor(span, given).reading(crown)
  expect least - 0.011 <= meters.exact(reading.clearance) <= least + 0.00051
}

test "clearance matches a plain search" (crown: GridCrown) {
  set_time_limit(120s)
  expect_as_searched(Span { ..level_span, slope: 15 }, figures, by_pole_a(crown), 2)
}

test "clearance matches it on any span, in any year" (site: Site, shrub: Shrub, year: Year) {
  set_time_limit(120s)
  expect_as_searched(site.span(), site.figures(), shrub.under(site.corridor()), year)
}

test "a crown with the most corners is measured from whichever is nearest" {
  // The others are all higher, but they're 30 m or more past the pole.
  nearest = each(0..48)
  outline = List.filled_by(48, i => if i == nearest {
    Corner { along: 66, height: 4 }
  } else {
    Corner { along: Meters.units(9000 + i * 10), height: Meters.units(500 + i % 2 * 100) }
  })

  (corridor, tree) = (corridor_of(level_span), Tree { ..hedge(1, 5, 0.2), outline })
  expect [0, 40].map(year => corridor.reading_in(tree, year).clearance) == [10, 6]
}

test "a crown that has the whole wire inside it is touching it" {
  expect forecast(Tree { ..hedge(1, 5, 0), outline: box(-10, 70, 1, 30) }).at_survey.clearance == 0
}
