import ./helpers { level_span }
import ./plain_wire
import ./sites { Site }

fn figures(conditions: List<Condition>) -> Figures {
  Figures { expansion: 20, limit: 3, conditions }
}

test "each condition is worked out from the measured temperature" {
  hangings = level_span.hangings(figures([
    Condition { name: "Hot", celsius: 70 },
    Condition { name: "Iced", celsius: 10, extra_sag: 0.9 },
    Condition { name: "Cold", celsius: -10 },
  ]))

  // By the shallow-curve formula, sag² is 1 + 0.027 for each degree over 10.
  expect hangings.map(it => it.wire.sag().to_fixed(2)) == ["1.00", "1.62", "1.90", "0.68"]
  expect hangings[lowest(hangings)].condition.name == "Iced"
}

test "extra sag is added to the lower of the measured wire and the one at that temperature" {
  hangings = Span { ..level_span, measured_celsius: 40 }.hangings(figures([
    Condition { name: "Ice", celsius: 0, extra_sag: 0.6 },
    Condition { name: "Frost", celsius: 0 },
    Condition { name: "Creep", celsius: 100, extra_sag: 0.6 },
  ]))
  expect hangings.map(it => "{meters.nearest(it.wire.sag())}") == ["1.00", "1.60", "0.00", "2.22"]
}

test "every degree counts, from the coldest that can be entered to the hottest" {
  // By the same formula, sag² is 1 + 0.027 × 310, and then roughly 9 - 0.027 × 310.
  hottest = figures([Condition { name: "Fault", celsius: 250 }])
  expect Span { ..level_span, measured_celsius: -60 }.hangings(hottest)[1].wire.sag().to_fixed(1)
    == "3.1"
  coldest = figures([Condition { name: "Frost", celsius: -60 }])
  slack = Span { ..level_span, measured_height: 9, measured_celsius: 250 }
  expect slack.hangings(coldest)[1].wire.sag().to_fixed(1) == "0.7"
}

test "each wire is the plain model's, to a tenth of a millimeter" (site: Site) {
  (span, given) = (site.span(), site.figures())
  (hangings, curves) = (span.hangings(given), plain_wire.curves(span, given))
  expect hangings.size == curves.size
  for i, hanging in hangings {
    for point in hanging.path { expect point.y.is_near(curves[i].height_at(point.x), 1e-4) }
    expect hanging.path[hanging.path.size - 1].x.is_near(exact(span.length), 1e-9)
  }
}

test "more heat or more ice never lifts a wire, and always lowers one that hangs" (site: Site) {
  hangings = site.corridor().hangings
  for mild in hangings {
    for harsh in hangings {
      (before, after) = (mild.condition, harsh.condition)
      if after.celsius < before.celsius or after.extra_sag < before.extra_sag { continue }
      expect harsh.wire.sag() >= mild.wire.sag() - 1e-4
      is_harsher = after.celsius > before.celsius or after.extra_sag > before.extra_sag
      if is_harsher and before.celsius > site.celsius { expect harsh.wire.sag() > mild.wire.sag() }
    }
  }
}

test "a wire with extra sag hangs at least that much lower than the measured one" (site: Site) {
  (hangings, middle) = (site.corridor().hangings, exact(site.length) / 2.0)
  for hanging in hangings.filter(it => it.condition.extra_sag > 0) {
    drop = hangings[0].wire.height_at(middle) - hanging.wire.height_at(middle)
    expect drop >= exact(hanging.condition.extra_sag) - 1e-9
  }
}

test "no wire is anywhere below the one that's called lowest" (site: Site) {
  hangings = site.corridor().hangings
  for point in hangings[lowest(hangings)].wire.points(20) {
    for hanging in hangings { expect hanging.wire.height_at(point.x) >= point.y - 1e-9 }
  }
}

test "with no conditions entered, there's still the measured wire" {
  expect level_span.hangings(figures([])).map(it => it.condition.name) == ["As measured"]
}

test "heights are above the ground where they're taken" {
  wire = Span { ..level_span, slope: 10, measured_along: 20 }.fit()
  expect wire.height_at(20.0).is_near(13.0, 1e-6) and wire.height_at(60.0).is_near(18.0, 1e-6)
}

test "a point that no hanging wire goes through is refused" {
  expect Span { ..level_span, measured_height: 12.01 }.fit() fails Misfit.above_the_ends
  expect Span { ..level_span, measured_along: 2.99 }.fit() fails Misfit.off_the_span
  expect Span { ..level_span, length: 25 }.fit() fails Misfit.off_the_span
  expect Span { ..level_span, measured_along: 3, measured_height: 1 }.fit() fails Misfit.too_slack
  expect Span { ..level_span, measured_height: 12 }.fit().sag() < 1e-6
}

test "a point is taken right up to each of those bounds" {
  for along in [Meters.units(300), Meters.units(5700)] {
    expect Span { ..level_span, measured_along: along, measured_height: 11.9 }.fit() succeeds
  }

  expect Span { ..level_span, measured_along: 57.01 }.fit() fails Misfit.off_the_span

  // The straight line is 12.005 m high in the middle of this one.
  tilted = Span { ..level_span, height_b: 12.01 }
  expect Span { ..tilted, measured_height: 12 }.fit() succeeds
  expect Span { ..tilted, measured_height: 12.01 }.fit() fails Misfit.above_the_ends

  tall = Span { ..level_span, height_a: 20, height_b: 20 }
  expect Span { ..tall, measured_height: 5.01 }.fit() succeeds
  expect Span { ..tall, measured_height: 4.99 }.fit() fails Misfit.too_slack
}

test "a point outside the middle half is near a pole" {
  alongs: List<Along> = [14.99, 15, 45, 45.01]
  expect alongs.map(along => Span { ..level_span, measured_along: along }.is_measured_near_a_pole())
    == [true, false, false, true]
}

test "any span is refused, or hangs from both ends in every condition" (
  span: Span,
  given: Figures,
) {
  for hanging in span.hangings(given) catch _ { return } {
    expect hanging.path[0].y.is_near(exact(span.height_a), 1e-6)
    end = hanging.path[hanging.path.size - 1]
    expect span.height_of(end).is_near(exact(span.height_b), 1e-6)
  }
}
