// Where to cut a tree so that it stays clear until the next visit.
import ./clearance { Corridor }
import ./cut_line { CutLine, sky }
import ./geometry { Point }
import ./meters { Meters, exact }
import ./side_cut { SideCut }
import ./tree { Tree }
import ./work_order { Visit }

// A tree that can wait has a level cut that takes nothing off. A removal keeps the level cut that
// couldn't be made, since its line is still drawn, and its height is given to the utility.
pub type Cut = side(SideCut) | level(LevelCut) | removal(LevelCut, why: Removal)

pub type Removal = all_above_its_line | level_cut_leaves_nothing

// `line` runs across as much of the crown as is within reach of the wire. `kept` is the part of the
// crown that isn't over it, which is empty if there's none. The pictures show these two.
//
// A crew cuts level, and so takes off all that's over the line, or more. `height` is above the
// ground under the middle of the crown, and is 0 if the line is lower still. `depth` is how far the
// cut is below the top, and `percent` is the share of the outline's area that comes off.
pub type LevelCut {
  pub line: List<Point>,
  pub kept: List<Point>,
  pub height: Meters,
  pub depth: Meters,
  pub percent: Int,
  leaves_a_crown: Bool,
}

// A crown's outline in the side view, and how far it is to the side.
pub data Standing { polygon: List<Point>, aside: Meters }

pub fn for_tree(tree: Tree, corridor: Corridor, visit: Visit) -> Cut {
  // A side cut that can be made is ordered, unless a level cut can be and takes less off.
  spec top = level_cut(tree, corridor, visit)
  claim match side_cut.for_tree(tree, corridor, visit) {
    some(side) if not (top.leaves_a_crown and top.depth < side.depth) => result == :side(side)
    else => result is not :side(_)
  }

  claim if result is :level(level) { identical(level, top) and top.leaves_a_crown }
  claim if result is :removal(level, _) {
    identical(level, top) and (top.kept.is_empty() or not top.leaves_a_crown)
  }

  level = level_cut(tree, corridor, visit)
  match side_cut.for_tree(tree, corridor, visit) {
    some(side) if side.depth <= level.depth or not level.leaves_a_crown => :side(side)
    _ if level.kept.is_empty() => :removal(level, :all_above_its_line)
    _ if not level.leaves_a_crown => :removal(level, :level_cut_leaves_nothing)
    else => :level(level)
  }
}

// The side view draws a cut off the top, and the view from above draws one off the side.
pub fn Cut.off_the_top(self) -> read LevelCut? {
  match self {
    :level(level) | :removal(level, _) => level
    :side(_) => none
  }
}

pub fn Cut.off_the_side(self) -> SideCut? {
  if self is :side(side) { side } else { none }
}

// What After trimming shows, which is the crown less only what has to come off.
pub fn Cut.applied_to(self, whole: Standing) -> Standing {
  match self {
    :side(side) => Standing { ..whole, aside: side.line }
    :level(level) | :removal(level, _) => Standing { ..whole, polygon: level.kept }
  }
}

fn level_cut(tree: Tree, corridor: Corridor, visit: Visit) -> LevelCut {
  cut_line = CutLine(corridor, tree, visit)
  polygon = cut_line.with_short_edges(tree.polygon(corridor.span))
  box = geometry.bounds(polygon)
  line = cut_line.between(box.left, box.right)
  kept = cut_line.part_below(polygon)

  // Where the line has something to take off, only that stretch of it counts.
  over = geometry.edges(polygon)
    .filter(edge => cut_line.excess(edge.from) > 0.0 or cut_line.excess(edge.to) > 0.0)
    .flat_map(edge => [cut_line.at(edge.from.x), cut_line.at(edge.to.x)])

  // Uphill of the middle, the height is taken from the ground right below. So it's also enough for
  // a crew that measures from where it stands, and follows the slope.
  foot = corridor.span.ground_at((box.left + box.right) / 2.0)
  var lowest = F64.infinity()
  for point in if over.is_empty() { line } else { over } {
    lowest = min(lowest, point.y - max(foot, corridor.span.ground_at(point.x)))
  }

  height = meters.rounded_down(lowest)

  // A tree that's all under its line loses nothing.
  level = if over.is_empty() { box.top } else { foot + exact(height) }
  LevelCut {
    line: line.filter(point => point.y < sky),
    kept,
    height: max(height, 0),
    depth: meters.rounded_up(box.top - level),
    percent: percent_above(tree.polygon(corridor.span), level),
    leaves_a_crown: height > 0 and box.bottom < level,
  }
}

fn percent_above(polygon: [Point], level: F64) -> Int {
  whole = geometry.area(polygon)
  if whole == 0.0 { return 0 }
  (100.0 * (1.0 - geometry.area_below(polygon, level) / whole)).round().to_int_clamped(0, 100)
}
