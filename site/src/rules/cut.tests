import ./helpers { box, corridor_of, hedge, level_span }
import ./outline { extent }
import ./plain_search
import ./plain_wire
import ./sites { GridCrown, Scene, Shrub, Site }
import ./span { Condition, Figures, Slope, Span }
import ./tree { Corner }

test "the cut leaves room for the limit and the growth until the visit" {
  // The iced wire's 10 m, less the 3 m limit, 4 × 0.5 m of growth and a little to spare.
  cut = level_cut(hedge(1, 6, 0.5), corridor_of(level_span), 4)
  expect (cut.height, cut.depth, cut.percent) == (4.99, 1.01, 20)
  expect (geometry.bounds(cut.line).left, geometry.bounds(cut.line).right) == (28.0, 32.0)
}

test "a tree that's under its line loses nothing" {
  cut = level_cut(hedge(1, 4, 0.5), corridor_of(level_span), 4)
  expect (cut.height, cut.depth, cut.percent) == (4.99, 0, 0)
}

test "a crown that's all above its line leaves nothing" {
  tall = Tree { ..hedge(1, 6, 0.5), outline: box(28, 32, 5.5, 6.5) }
  cut = level_cut(tall, corridor_of(level_span), 4)
  expect cut.kept.is_empty() and cut.percent == 100
}

test "a line that's below the ground is given as the ground" {
  expect level_cut(hedge(1, 6, 5), corridor_of(level_span), 10).height == 0
}

test "a crown that's flat on the ground, and still over its line, can't be cut level" {
  cut = level_cut(Tree { ..hedge(1, 6, 5), outline: box(28, 32, 0, 0) }, corridor_of(level_span), 2)
  expect cut.depth > 0 and not cut.leaves_a_crown
}

test "the height to cut to is taken where the line meets the crown" {
  // The line falls by about 0.7 m across this crown, but only the peak at its left end is over it.
  peaked = [
    Corner { along: 5, height: 1 },
    Corner { along: 13, height: 1 },
    Corner { along: 5, height: 6.5 },
  ]
  cut = level_cut(Tree { ..hedge(1, 6, 0.5), outline: peaked }, corridor_of(level_span), 4)
  expect 6.3 <= cut.height <= 6.4 and geometry.bounds(cut.line).bottom < 5.7
}

test "what's kept beside a steep, slack wire is clear of it" {
  steep = Span {
    ..level_span,
    length: 10,
    height_a: 9.01,
    height_b: 1,
    measured_along: 0.6,
    measured_height: 8.52,
  }

  iced = Condition { name: "Iced", celsius: 10, extra_sag: 3.57 }
  corridor = Corridor(steep, Figures { expansion: 20, limit: 0.1, conditions: [iced] })
  outline = [
    Corner { along: -4, height: 8.91 },
    Corner { along: 2.11, height: 8.91 },
    Corner { along: -3.89, height: 1.42 },
  ]
  tree = Tree { ..hedge(1, 5, 0), outline }
  expect corridor.reading(
    tree.growth.grow(level_cut(tree, corridor, 1).kept, 1, tree.aside)
  ).clearance == 0.1
}

type Place = Int where -10 <= it <= 60

// A crown that starts `place` meters along the level span, once that's put on a slope.
type Hillside { crown: GridCrown, place: Place, slope: Slope }

fn Hillside.tree(self) -> Tree { @crown.tree(Meters.units(@place * 100), 0.4, 0.9) }

fn Hillside.corridor(self) -> Corridor { corridor_of(Span { ..level_span, slope: @slope }) }

test "what's kept is still clear at the visit, with little to spare" (
  hillside: Hillside,
  visit: Visit,
) {
  (tree, corridor) = (hillside.tree(), hillside.corridor())
  cut = level_cut(tree, corridor, visit)
  if cut.kept.is_empty() { return }
  clearance = corridor.reading(tree.growth.grow(cut.kept, visit, tree.aside)).clearance
  expect clearance >= corridor.limit

  // Near a pole, the line follows the wire's direction on past its end.
  if cut.depth > 0 and tree.outline.all(corner => 5 <= corner.along <= 54) {
    expect clearance <= corridor.limit + 0.02
  }
}

test "a tree that would intrude by the visit has something to cut" (
  hillside: Hillside,
  visit: Visit,
) {
  (tree, corridor) = (hillside.tree(), hillside.corridor())
  if corridor.is_inside(corridor.reading_in(tree, visit)) {
    expect level_cut(tree, corridor, visit).depth > 0
  }
}

test "a cut that follows the slope at the given height is enough" (
  hillside: Hillside,
  visit: Visit,
) {
  (tree, corridor) = (hillside.tree(), hillside.corridor())
  cut = level_cut(tree, corridor, visit)
  if cut.depth == 0 or cut.height == 0 { return }
  topped = CutLine(corridor, tree, visit)
    .with_short_edges(tree.polygon(corridor.span))
    .map(point => {
      corridor.span.point_at(point.x, min(corridor.span.height_of(point), exact(cut.height)))
    })

  expect not corridor.is_inside(corridor.reading(tree.growth.grow(topped, visit, tree.aside)))
}

test "on any span, what's kept is clear at the visit, with little to spare" (
  site: Site,
  shrub: Shrub,
  visit: Visit,
) {
  set_time_limit(120s)
  corridor = site.corridor()
  tree = shrub.under(corridor)
  cut = level_cut(tree, corridor, visit)
  if corridor.is_inside(corridor.reading_in(tree, visit)) { expect cut.depth > 0 }
  if cut.kept.is_empty() { return }
  clearance = corridor.reading(tree.growth.grow(cut.kept, visit, tree.aside)).clearance
  expect clearance >= site.limit
  if cut.depth > 0 and is_far_from_the_poles(tree, site, visit) {
    expect clearance <= site.limit + 0.02
  }
}

// Then no part of the crown can come within the limit of either end of the wire.
fn is_far_from_the_poles(tree: Tree, site: Site, visit: Visit) -> Bool {
  reach = site.limit + tree.growth.out * visit
  tree.outline.all(corner => reach <= corner.along <= site.length - reach)
}

test "on any span, the line that's drawn is clear of the plain model's wires" (
  site: Site,
  shrub: Shrub,
  visit: Visit,
  pick: u8,
) {
  set_time_limit(120s)
  tree = shrub.under(site.corridor())
  line = level_cut(tree, site.corridor(), visit).line
  box = geometry.bounds(plain_search.corners(tree, site.span()))
  expect line[0].x.is_near(box.left, 1e-9) and line[line.size - 1].x.is_near(box.right, 1e-9)

  // A drawn line is straight between its points, so it's highest above the curve between two.
  i = Int(pick) % (line.size - 1)
  stretch = [line[i], line[i + 1]]
  for curve in plain_wire.curves(site.span(), site.figures()) {
    expect plain_search.distance(stretch, tree.growth, visit, curve) >= exact(site.limit)
  }
}

test "on flat ground, the height is the line's, rounded down" (
  site: Site,
  shrub: Shrub,
  visit: Visit,
) {
  // Rounding takes up to 1 cm, and the line can dip by a few millimeters between its drawn points.
  corridor = Site { ..site, slope: 0 }.corridor()
  cut = level_cut(shrub.under(corridor), corridor, visit)
  expect exact(cut.height) >= geometry.bounds(cut.line).bottom - 0.015

  // With nothing to take off, the whole line counts, and its height is never rounded up.
  if cut.depth == 0 and cut.height > 0 {
    expect exact(cut.height) <= geometry.bounds(cut.line).bottom + 2e-6
  }
}

test "beside the line and in wind, what's kept is clear at the visit" (scene: Scene, visit: Visit) {
  set_time_limit(240s)
  (corridor, tree) = (scene.corridor(), scene.tree())
  cut = level_cut(tree, corridor, visit)
  if corridor.is_inside(corridor.reading_in(tree, visit)) { expect cut.depth > 0 }
  if cut.kept.is_empty() { return }
  clearance = corridor.reading(tree.growth.grow(cut.kept, visit, tree.aside)).clearance
  expect clearance >= corridor.limit
}

test "beside the line, a level cut of a square crown on flat ground has little to spare" (
  drawn: Scene,
  visit: Visit,
) {
  set_time_limit(120s)
  scene = Scene { ..drawn, site: Site { ..drawn.site, slope: 0 }, across: max(drawn.across, 1) }
  (corridor, sides) = (scene.corridor(), extent(scene.tree().outline))
  tree = Tree { ..scene.tree(), outline: box(sides.left, sides.right, 0, 80) }
  cut = level_cut(tree, corridor, visit)
  if cut.depth == 0 or not cut.leaves_a_crown { return }
  topped = Tree { ..tree, outline: box(sides.left, sides.right, 0, cut.height) }
  expect corridor.limit <= corridor.reading_in(topped, visit).clearance <= corridor.limit + 0.01
}

test "beside the line, each point of the cut line just reaches the limit at the visit" (
  scene: Scene,
  visit: Visit,
  pick: u8,
) {
  set_time_limit(120s)
  (corridor, tree) =
    (scene.corridor(), Tree { ..scene.tree(), aside: max(scene.tree().aside, 0.01) })
  line = level_cut(tree, corridor, visit).line
  if line.is_empty() { return }
  twig = tree.growth.grow([line[Int(pick) % line.size]], visit, tree.aside)
  expect corridor.reading(twig).clearance == corridor.limit
}

test "a cut line has no spike where the wire goes out of reach, wherever its steps fall" {
  // The wire's end is 12 m up, and its reach ends inside this crown.
  corridor = corridor_of(level_span)
  for centimeters in 1..300 {
    tree = Tree { ..hedge(1, 5, 0), outline: box(-4, 2, 1, 15), aside: Meters.units(centimeters) }
    expect geometry.bounds(level_cut(tree, corridor, 1).line).top <= 12.0
  }
}
