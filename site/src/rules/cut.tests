import ./helpers { box, corridor_of, hedge, level_span }
import ./span { Slope, Span }
import ./tree { Corner }

test "the cut leaves room for the limit and the growth until the visit" {
  // The iced wire's 10 m, less the 3 m limit, 4 × 0.5 m of growth and a little to spare.
  cut = for_tree(hedge(1, 6, 0.5), corridor_of(level_span), 4)
  expect (cut.lowest, cut.depth, cut.percent) == (4.99, 1.01, 20)
  expect (geometry.bounds(cut.line).left, geometry.bounds(cut.line).right) == (28.0, 32.0)
}

test "a tree that's under its line loses nothing" {
  cut = for_tree(hedge(1, 4, 0.5), corridor_of(level_span), 4)
  expect (cut.lowest, cut.depth, cut.percent) == (4.99, 0, 0)
}

test "a crown that's all above its line leaves nothing" {
  tall = Tree { ..hedge(1, 6, 0.5), outline: box(28, 32, 5.5, 6.5) }
  cut = for_tree(tall, corridor_of(level_span), 4)
  expect cut.kept.is_empty() and cut.percent == 100
}

test "a line that's below the ground is given as the ground" {
  expect for_tree(hedge(1, 6, 5), corridor_of(level_span), 10).lowest == 0
}

test "the height to cut to is taken where the line meets the crown" {
  // The line falls by about 0.7 m across this crown, but only the peak at its left end is over it.
  peaked = [
    Corner { along: 5, height: 1 },
    Corner { along: 13, height: 1 },
    Corner { along: 5, height: 6.5 },
  ]
  cut = for_tree(Tree { ..hedge(1, 6, 0.5), outline: peaked }, corridor_of(level_span), 4)
  expect 6.3 <= cut.lowest <= 6.4 and geometry.bounds(cut.line).bottom < 5.7
}

type Step = Int where 0 <= it <= 15
type Place = Int where -10 <= it <= 60
type Pace = Int where 0 <= it <= 8

type Sketch { corners: [(Step, Step); 5], place: Place, up: Pace, out: Pace, slope: Slope }

fn Sketch.tree(self) -> Tree {
  outline = @corners.map(((x, y)) => Corner {
    along: Meters.units(@place * 100 + x * 40),
    height: Meters.units(y * 90),
  })

  growth = Growth { up: Meters.units(@up * 10), out: Meters.units(@out * 5) }
  Tree { id: 1, name: "Any", outline, growth }
}

fn Sketch.corridor(self) -> Corridor { corridor_of(Span { ..level_span, slope: @slope }) }

test "what's kept is still clear at the visit, with little to spare" (
  sketch: Sketch,
  visit: Visit,
) {
  (tree, corridor) = (sketch.tree(), sketch.corridor())
  cut = for_tree(tree, corridor, visit)
  if cut.kept.is_empty() { return }
  clearance = corridor.reading(tree.growth.grow(cut.kept, visit)).clearance
  expect clearance >= corridor.limit

  // Near a pole, the line follows the wire's direction on past its end.
  if cut.depth > 0 and 5 <= sketch.place <= 48 { expect clearance <= corridor.limit + 0.02 }
}

test "a tree that would intrude by the visit has something to cut" (sketch: Sketch, visit: Visit) {
  (tree, corridor) = (sketch.tree(), sketch.corridor())
  if corridor.is_inside(corridor.reading_in(tree, visit)) {
    expect for_tree(tree, corridor, visit).depth > 0
  }
}

test "a level cut at the given height is enough" (sketch: Sketch, visit: Visit) {
  (tree, corridor) = (sketch.tree(), sketch.corridor())
  cut = for_tree(tree, corridor, visit)
  if cut.depth == 0 or cut.lowest == 0 { return }
  topped = with_short_edges(tree.polygon(corridor.span)).map(point => {
    corridor.span.point_at(point.x, min(corridor.span.height_of(point), exact(cut.lowest)))
  })

  expect not corridor.is_inside(corridor.reading(tree.growth.grow(topped, visit)))
}
