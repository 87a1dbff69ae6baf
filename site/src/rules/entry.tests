// These tests act as the crew. They read the order's words, cut as those say, and have the plain
// models measure what's left at the visit.
import ./geometry { Point }
import ./helpers { box, figures, fresh, hedge, level_span, tall }
import ./plain_search
import ./plain_wind { Grown }
import ./plain_wire
import ./sites { Scene, Shrub, Site }
import ./span { Condition, Figures, Span }
import ./tree { Corner, Growth, Tree }
import ./work_order { Visit }

type Case { span: Span, figures: Figures, tree: Tree, visit: Visit }

fn Case.entry(self) -> Entry {
  corridor = Corridor(@span, @figures)
  job = work_order.jobs([@tree], corridor, @visit, fresh)[0]
  Entry(job, cut.for_tree(@tree, corridor, @visit), corridor, fresh)
}

fn number_between(text: Str, before: Str, after: Str) -> F64? {
  (try text.cut_text(before).1).cut_text(after).0.to_float()
}

fn Case.crown(self) -> List<Point> { plain_search.corners(@tree, @span) }

fn Case.middle(self) -> F64 {
  alongs = @tree.outline.map(corner => corner.along).sorted()
  plain_wire.float(alongs[0] + alongs[alongs.size - 1]) / 2.0
}

// The crown, pressed down to a straight line. That passes `height` above the ground under the
// crown's middle, and rises by `tilt` for each meter.
fn Case.topped(self, height: F64, tilt: F64) -> List<Point> {
  (crown, middle) = (@crown(), @middle())
  ceiling = plain_wire.ground(@span, middle) + height
  excesses = crown.map(corner => corner.y - ceiling - tilt * (corner.x - middle))
  var topped = List<Point>()
  for i, corner in crown {
    next = (i + 1) % crown.size
    topped.push(corner.raised(-max(excesses[i], 0.0)))
    if excesses[i] * excesses[next] < 0.0 {
      topped.push(corner.toward(crown[next], excesses[i] / (excesses[i] - excesses[next])))
    }
  }

  topped
}

// The clearance at the visit after such a cut, for a tree at 0 in still air.
fn Case.clearance_after(self, height: F64, tilt: F64) -> F64 {
  topped = @topped(height, tilt)
  var least = F64.infinity()
  for curve in plain_wire.curves(@span, @figures) {
    least = min(least, plain_search.distance(topped, @tree.growth, @visit, curve))
  }

  least
}

fn on_slope(slope: span.Slope, outline: tree.Outline) -> Case {
  Case {
    span: Span { ..level_span, slope },
    figures: Figures { ..figures, conditions: [Condition { name: "Hot", celsius: 70 }] },
    tree: Tree { ..hedge(1, 5, 0), outline, growth: Growth { up: 0.5, out: 0.1 } },
    visit: 4,
  }
}

test "on a slope, a level cut has to clear the wire at the crown's downhill end" {
  // The hot wire is 10.40 m above the ground there, and that ground is 0.4 m below the middle's.
  // Less the limit and 2 m of growth, that leaves 5 m, and a little less for the wire's tilt.
  case = on_slope(each(10, -10), box(26, 34, 2, 6.5))
  expect case.entry().order == "Cut to 4.98 m"
  expect case.entry().remark.ends_with("1.92 m off, 34% of the crown")
  expect 3.0 <= case.clearance_after(4.98, 0.0) <= 3.02

  // This is the line's height above the ground right below it, which was once the order.
  expect case.clearance_after(5.34, 0.0).is_near(2.65, 0.01)
}

test "a peak that's uphill of the middle is measured from the ground right below it" {
  // The line meets this crown 32 m along, where it's 5.35 m high, and 5.55 m above the middle's
  // foot.
  wedge = [
    Corner { along: 26, height: 2 },
    Corner { along: 34, height: 2 },
    Corner { along: 34, height: 6.5 },
  ]
  expect on_slope(10, wedge).entry().order == "Cut to 5.35 m"
}

test "a crown that no level cut would save isn't given a height to cut to" {
  // Along its line, each would keep some of its crown. The second's line dips below its foot.
  hanging_low_uphill = [
    Corner { along: 26, height: 6.5 },
    Corner { along: 34, height: 5 },
    Corner { along: 34, height: 6.5 },
  ]
  case = each(on_slope(20, hanging_low_uphill), on_slope(40, box(10, 50, 1, 6.5)))
  entry = case.entry()
  expect (entry.order, entry.remark) == ("Consider removal", "A level cut would leave no crown")
}

test "an entry has the tree's number, and the calendar year however far off it is" {
  entry = Case { span: level_span, figures, tree: hedge(7, 6.51, 0.01), visit: 4 }.entry()
  expect (entry.title, entry.first_year, entry.calendar_year) == ("T7 Hedge 7", "Year 50", "2080")
}

test "a crown that's past a pole as surveyed has a note, whatever its action" {
  (outline, action, notes): (tree.Outline, Action, List<Text>) = each(
    (box(-0.01, 5, 1, 11), :refer, ["Past pole A: check the next span too"]),
    (box(55, 60.01, 1, 8), :trim, ["Past pole B: check the next span too"]),
    (box(-0.01, 60.01, 1, 2), :leave, ["Past both poles: check the next span too"]),
    (box(0, 60, 1, 2), :leave, []),
  )
  entry = on_slope(0, outline).entry()
  expect entry.action == action and entry.notes.map(it => Text(it.brief)) == notes
}

// Whether the plain model's wire as measured is under some point of the crown's outline. Its edges
// are tried at their ends, and wherever they pass a pole.
fn Case.has_crown_over_wire(self) -> Bool {
  (crown, wire) = (@crown(), plain_wire.curves(@span, @figures)[0])
  for i, from in crown {
    to = crown[(i + 1) % crown.size]
    shares = [0.0, (0.0 - from.x) / (to.x - from.x), (wire.width - from.x) / (to.x - from.x)]
    for point in shares.filter(share => 0.0 <= share <= 1.0).map(share => from.toward(to, share)) {
      if -1e-9 <= point.x <= wire.width + 1e-9 and point.y > wire.height_at(point.x) { return true }
    }
  }

  false
}

type Lift = Meters where 0 <= it <= 30

test "a tree has the trunk's note just when it's at 0, isn't referred, and is over the wire" (
  site: Site,
  shrub: Shrub,
  lift: Lift,
) {
  set_time_limit(120s)

  // Each crown is tried as it's drawn, high above the wire, and above the end at either pole.
  place = each(shrub.place, 0, 100)
  var tree = Shrub { ..shrub, place }.under(site.corridor())
  raised = each(0, lift, site.limit * 2 + 14 + lift)
  for edit corner in tree.outline { corner.height = min(corner.height + raised, 80) }
  tree.aside = each(0, 0.01)
  case = Case { span: site.span(), figures: site.figures(), tree, visit: 4 }
  entry = case.entry()
  is_due = tree.aside == 0 and entry.action != :refer and case.has_crown_over_wire()
  expect entry.notes.has(:over_the_wire) == is_due
}

test "any part of a crown can be the one that's over the wire" {
  (outline, has_note): (tree.Outline, Bool) = each(
    (box(-5, 65, 16, 19), true),
    (box(60, 66, 16, 19), true),
    (box(60.01, 66, 16, 19), false),
    (box(-6, 0, 16, 19), true),
    (box(-12, -4, 2, 19), false),
    (box(-5, 65, 1, 3), false),
    (helpers.pincer().outline, true),
  )
  expect on_slope(0, outline).entry().notes.has(:over_the_wire) == has_note
}

test "a sliver of a cut isn't given as 0% of the crown" {
  entry = Case { span: level_span, figures, tree: hedge(1, 6.97, 0.01), visit: 4 }.entry()
  expect entry.order == "Cut to 6.95 m"
  expect entry.remark.ends_with(": 0.02 m off, under 1% of the crown")
}

test "on any span, a crew that does as it's told leaves the tree clear until the visit" (
  site: Site,
  shrub: Shrub,
  visit: Visit,
) {
  set_time_limit(120s)

  // Few crowns are due a cut as they're drawn, so each is also tried growing fast, further down.
  due = Shrub { ..shrub, headroom: 1, up: 2, divisor: 1 }
  tree = each(shrub, due).under(site.corridor())
  case = Case { span: site.span(), figures: site.figures(), tree, visit }
  (entry, limit) = (case.entry(), plain_wire.float(site.limit))
  top = geometry.bounds(case.crown()).top - plain_wire.ground(case.span, case.middle())

  // An uncut tree is judged by the wire's path, which may stray by half a millimeter.
  if entry.order == "No cut" { expect case.clearance_after(top, 0.0) >= limit - 0.00051 }
  height = number_between(entry.order, "Cut to ", " m") else return
  expect entry.remark.starts_with("Level, from the ground under its middle: ")
  expect case.clearance_after(height, 0.0) >= limit
  expect case.clearance_after(height, F64(site.slope) / 100.0) >= limit

  // A crew that measures down from the top makes the same cut.
  depth = number_between(entry.remark, ": ", " m off") else panic("the order has no depth")
  expect height - 0.01 <= top - depth <= height + 1e-6
}

test "an outline that crosses itself loses the share that's drawn above the cut" {
  // Each half of this hourglass is 5.5 m², and the cut leaves 1.12 m² of the upper one.
  corners = box(28, 32, 1, 6.5)
  tree = Tree { ..hedge(1, 5, 0.5), outline: [corners[0], corners[1], corners[3], corners[2]] }
  entry = Case { span: level_span, figures, tree, visit: 4 }.entry()
  expect entry.remark.ends_with(": 1.51 m off, 40% of the crown")
}

test "the share that comes off is that of the crown's points which are above the cut" (
  site: Site,
  shrub: Shrub,
  visit: Visit,
) {
  set_time_limit(120s)
  corridor = site.corridor()
  case = Case { span: site.span(), figures: site.figures(), tree: shrub.under(corridor), visit }
  :level(made) = cut.for_tree(case.tree, corridor, visit) else return
  crown = case.crown()
  frame = geometry.bounds(crown)

  // Steps of the golden ratio spread the points evenly, and in no rows.
  spots = List.filled_by(4000, i => Point {
    x: frame.left + (frame.right - frame.left) * (F64(i) * 0.618034 - (F64(i) * 0.618034).floor()),
    y: frame.bottom + (frame.top - frame.bottom) * (F64(i) + 0.5) / 4000.0,
  })

  // A sliver holds too few of the points to judge by.
  inside = spots.filter(spot => plain_search.distance_from(crown, spot.x, spot.y) == 0.0)
  if made.depth == 0 or not (800 <= inside.size < 4000) { return }
  level = plain_wire.ground(case.span, case.middle()) + plain_wire.float(made.height)
  above = inside.count(spot => spot.y > level)
  expect F64(made.percent).is_near(100.0 * F64(above) / F64(inside.size), 3.0)
}

fn beside(outline: tree.Outline, growth: Growth, aside: tree.Aside, swing: span.Swing = 0) -> Case {
  var case = on_slope(0, outline)
  (case.tree.growth, case.tree.aside, case.figures.conditions[0].swing) = (growth, aside, swing)
  case
}

test "a level cut allows for position and wind" {
  near = beside(box(27, 33, 2, 6.5), Growth { up: 0.5, out: 0.2 }, 1).entry()
  expect (near.clearance, near.first_year, near.order) == (4, "Year 3", "Cut to 5.51 m")
  expect near.remark.contains(": 0.99 m off")
  windy = beside(box(27, 33, 2, 6.5), Growth { up: 0.5, out: 0 }, 2, swing: 60).entry()
  expect (windy.clearance, windy.first_year, windy.order) == (4.23, "Year 3", "Cut to 5.83 m")
}

fn Case.clearance_in_wind(self, polygon: [Point], aside: F64) -> F64 {
  plain_wind.clearance(
    Grown { polygon, aside, growth: @tree.growth, years: @visit },
    @span,
    @figures,
  )
}

// A quick search can miss the nearest place, so it takes a far longer one to say that there's none.
fn Case.comes_within(self, distance: F64, aside: F64) -> Bool {
  [150, 20_000].any(most_patches => {
    grown = Grown { polygon: @crown(), aside, growth: @tree.growth, years: @visit, most_patches }
    plain_wind.clearance(grown, @span, @figures) < distance
  })
}

test "beside the line and in wind, a crew that does as it's told leaves the tree clear" (
  drawn: Scene,
  visit: Visit,
) {
  set_time_limit(240s)
  due = Shrub { ..drawn.shrub, headroom: 1, up: 2, divisor: 1 }
  scene = each(drawn, Scene { ..drawn, shrub: due })
  case = Case { span: scene.site.span(), figures: scene.figures(), tree: scene.tree(), visit }
  (entry, limit) = (case.entry(), plain_wire.float(scene.site.limit))
  aside = plain_wire.float(case.tree.aside)
  if entry.order == "No cut" {
    expect case.clearance_in_wind(case.crown(), aside) >= limit - 0.0006
  }

  if number_between(entry.order, "Cut to ", " m") is some(height) {
    for tilt in [0.0, F64(scene.site.slope) / 100.0] {
      expect case.clearance_in_wind(case.topped(height, tilt), aside) >= limit
    }
  }

  if number_between(entry.order, "Side cut, ", " m") is some(line) {
    expect case.clearance_in_wind(case.crown(), line) >= limit - 1e-6
    expect case.comes_within(limit + 0.02, line)
    depth = number_between(entry.remark, ": ", " m off") else panic("the order has no depth")
    frame = geometry.bounds(case.crown())
    expect depth.is_near(line - aside, 1e-6) and 0.0 < depth < (frame.right - frame.left) / 2.0
  }

  // Removal is only advised if the deepest side cut that's allowed wouldn't do.
  if entry.order == "Consider removal" and aside > 0.0 {
    frame = geometry.bounds(case.crown())
    deepest = max((frame.right - frame.left) / 2.0 - 0.01, 0.0)
    expect case.comes_within(limit + 0.002, aside + deepest)
  }
}

fn Case.instruction(self) -> Text { "{@entry().order}. {@entry().remark}" }

fn side_cut(line: Str, depth: Str) -> Text {
  "Side cut, {line} m from the line. Upright, measured level from under the still wire: {depth} m off"
}

test "a tall tree beside the line has a side cut, which allows for a gale on any slope" {
  var case = Case {
    ..on_slope(each(0, 30), tall(4).outline),
    tree: Tree { ..tall(4), side: each(:left, :right) },
  }

  expect case.instruction() == side_cut("4.20", "0.20")
  case.figures.conditions.push(Condition { name: "Gale", celsius: 10, swing: 45 })
  expect case.instruction() == side_cut("4.91", "0.91")
}

test "a referral gives its side cut line, and a tree near a pole needs less off" {
  expect beside(box(26, 34, 3, 16), tall(4).growth, 4, swing: 45).instruction()
    == "Keep crews off. Side cut line at 5.35 m, for the utility"
  expect beside(box(0, 8, 3, 16), tall(4).growth, 4, swing: 45).instruction()
    == side_cut("4.74", "0.74")
}

test "a side cut that would reach the trunk gives way to a level cut, or else to removal" {
  (outline, order): (tree.Outline, Text) = each(
    (box(28, 32, 3, 16), "Side cut, 4.60 m from the line"),
    (box(29, 31.21, 3, 16), "Side cut, 4.60 m from the line"),
    (box(29, 31.2, 3, 16), "Cut to 7.39 m"),
    (box(29, 31, 3, 16), "Cut to 7.39 m"),
    (box(29, 31, 8, 16), "Consider removal"),
    (box(28, 32, 8, 16), "Side cut, 4.60 m from the line"),
  )
  entry = beside(outline, Growth { up: 0.4, out: 0.4 }, 3.5).entry()
  expect (entry.clearance, entry.first_year, entry.order) == (3.5, "Year 2", order)
}

test "the cut that takes less off is ordered, and the side cut on a tie" {
  // Either crown grows almost level with the wire, so it would lose 2.90 m from its side. A level
  // cut is at the wire's 10.38 m, less the limit, 4 m of growth and a little to spare.
  growth = Growth { up: 1, out: 0 }
  expect beside(box(26, 34, 1, 6.27), growth, 0.1).instruction() == side_cut("3.00", "2.90")
  expect beside(box(26, 34, 1, 6.26), growth, 0.1)
    .instruction()
    .starts_with("Cut to 3.37 m. Level, from the ground under its middle: 2.89 m off")
}

test "a referral that neither cut would save still keeps crews off" {
  expect beside(box(29, 31, 9, 16), Growth { up: 0, out: 0 }, 1).instruction()
    == "Keep crews off. Cut line at 7.54 m, for the utility"
}
