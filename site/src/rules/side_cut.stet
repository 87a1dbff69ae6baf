// An upright cut through the whole crown, parallel to the line.
import ./clearance { Corridor, is_too_near }
import ./meters { Meters, exact }
import ./outline
import ./tree { Crown, Tree, Year }
import ./work_order { Visit }

// This covers following the wire's curve in straight pieces.
const spare = 0.001

// `line` is measured level from under the still wire, and `depth` is how much comes off.
pub data SideCut { line: Meters, depth: Meters }

// What's left is the same outline, further from the wire.
pub fn regrown(tree: Tree, corridor: Corridor, line: Meters, year: Year) -> Crown {
  tree.growth.grow(tree.polygon(corridor.span), year, line)
}

// The nearest line that leaves the crown clear at the visit, found by halving.
fn nearest_line(tree: Tree, corridor: Corridor, visit: Visit) -> Meters {
  // Beyond the widest swing, the curve doesn't matter, so that line needs nothing to spare.
  var widest = 0.0
  for sweep in corridor.outer_sweeps { widest = max(widest, sweep.widest.z) }

  var near: Meters = tree.aside
  var far = meters.rounded_up(widest + exact(corridor.limit) + tree.growth.padding_after(visit))
  while far - near > 0.01 {
    middle = (near + far).div(2, :down)
    var crown = regrown(tree, corridor, middle, visit)
    crown.padding += spare
    if corridor.is_inside(corridor.reading(crown)) { near = middle } else { far = middle }
  }

  far
}

pub spec fn keeps_clear(line: Meters, tree: Tree, corridor: Corridor, visit: Visit) -> Bool {
  every year in 0..=visit {
    not is_too_near(corridor, regrown(tree, corridor, line, year))
  }
}

fn is_enough(line: Meters, tree: Tree, corridor: Corridor, visit: Visit) -> Bool {
  claim result == keeps_clear(line, tree, corridor, visit)

  for year in 0..=visit {
    if corridor.is_inside(corridor.reading(regrown(tree, corridor, line, year))) { return false }
  }

  true
}

// It's none if the tree is at 0, if it needs no cut, or if the cut would reach its trunk.
pub fn for_tree(tree: Tree, corridor: Corridor, visit: Visit) -> SideCut? {
  claim if result is some(cut) {
    tree.aside > 0
      and cut.depth == cut.line - tree.aside
      and cut.depth * 2 < outline.extent(tree.outline).width()
      and keeps_clear(cut.line, tree, corridor, visit)
  }

  if tree.aside == 0 or not corridor.is_inside(corridor.reading_in(tree, visit)) { return none }
  width = outline.extent(tree.outline).width()

  // The search only proposes a line. It's ordered once it has been measured in every year.
  var line = nearest_line(tree, corridor, visit)
  while (line - tree.aside) * 2 < width {
    if is_enough(line, tree, corridor, visit) { return SideCut { line, depth: line - tree.aside } }
    line += 0.01
  }

  none
}
