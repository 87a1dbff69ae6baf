// Where to cut a tree so that it stays clear until the next visit.
import ./clearance { Corridor }
import ./cut_line { CutLine, sky }
import ./geometry { Point }
import ./meters { Meters, exact }
import ./side_cut { SideCut }
import ./tree { Tree }
import ./work_order { Visit }

// `line` runs across as much of the crown as is within reach of the wire. `kept` is the part of the
// crown that isn't over it, which is empty if there's none.
//
// The rest is the level cut that a crew is told to make, which takes off all that's over the line.
// `height` is above the ground under the middle of the crown, and is 0 if the line is lower still.
// `depth` is how far the cut is below the top, and `percent` is the share of the outline's area
// that comes off. `can_be_level` is false if no level cut that's low enough would leave a crown.
//
// If there's a `side` cut, that's made in place of all this.
pub data Cut {
  line: List<Point>,
  kept: List<Point>,
  height: Meters,
  depth: Meters,
  percent: Int,
  can_be_level: Bool,
  side: SideCut?,
}

pub fn for_tree(tree: Tree, corridor: Corridor, visit: Visit) -> Cut {
  // A side cut that can be made is ordered, unless a level cut can be and takes less off.
  claim match side_cut.for_tree(tree, corridor, visit) {
    some(side) if not (result.can_be_level and result.depth < side.depth) => result.side == side
    else => result.side is none
  }

  top = from_the_top(tree, corridor, visit)
  side = side_cut.for_tree(tree, corridor, visit) else return top
  if side.depth <= top.depth or not top.can_be_level { Cut { ..top, side } } else { top }
}

fn from_the_top(tree: Tree, corridor: Corridor, visit: Visit) -> Cut {
  cut_line = CutLine(corridor, tree, visit)
  polygon = cut_line.with_short_edges(tree.polygon(corridor.span))
  box = geometry.bounds(polygon)
  line = cut_line.between(box.left, box.right)
  kept = cut_line.part_below(polygon)

  // Where the line has something to take off, only that stretch of it counts.
  over = geometry.edges(polygon)
    .filter(edge => cut_line.excess(edge.from) > 0.0 or cut_line.excess(edge.to) > 0.0)
    .flat_map(edge => [cut_line.at(edge.from.x), cut_line.at(edge.to.x)])

  // Uphill of the middle, the height is taken from the ground right below. So it's also enough for
  // a crew that measures from where it stands, and follows the slope.
  foot = corridor.span.ground_at((box.left + box.right) / 2.0)
  var lowest = F64.infinity()
  for point in if over.is_empty() { line } else { over } {
    lowest = min(lowest, point.y - max(foot, corridor.span.ground_at(point.x)))
  }

  height = meters.rounded_down(lowest)

  // A tree that's all under its line loses nothing.
  level = if over.is_empty() { box.top } else { foot + exact(height) }
  Cut {
    line: line.filter(point => point.y < sky),
    kept,
    height: max(height, 0),
    depth: meters.rounded_up(box.top - level),
    percent: percent_above(tree.polygon(corridor.span), level),
    can_be_level: height > 0 and box.bottom < level,
    side: none,
  }
}

fn percent_above(polygon: [Point], level: F64) -> Int {
  whole = geometry.area(polygon)
  if whole == 0.0 { return 0 }
  (100.0 * (1.0 - geometry.area_below(polygon, level) / whole)).round().to_int_clamped(0, 100)
}
