// Where to cut a tree so that it stays clear until the next visit.
import ./clearance { Corridor }
import ./geometry { Point }
import ./meters { Meters, exact }
import ./span
import ./tree { Growth, Tree }
import ./work_order { Visit }

// The cut has a few millimeters to spare, which covers following its curve in straight steps. They
// are measured square to the wire, since beside a steep one, a drop gains hardly any distance.
const spare = 0.005
const step = 0.25

// A curve that stays `reach` from the lowest wire, and is then moved down by `drop`.
type CutLine { path: List<Point>, reach: F64, drop: F64 }

// `line` runs the width of the crown, and `kept` is the part of the crown under it, which is empty
// if there's none.
//
// The rest is the level cut that a crew is told to make, which takes off all that's over the line.
// `height` is above the ground under the middle of the crown, and is 0 if the line is lower still.
// `depth` is how far the cut is below the top, and `percent` is the share of the outline's area
// that comes off. `can_be_level` is false if no level cut that's low enough would leave a crown.
pub data Cut {
  line: List<Point>,
  kept: List<Point>,
  height: Meters,
  depth: Meters,
  percent: Int,
  can_be_level: Bool,
}

// This undoes the growth that's to come, so what's on the line just reaches the limit at the visit.
fn CutLine.new(corridor: Corridor, growth: Growth, visit: Visit) -> CutLine {
  CutLine {
    path: corridor.hangings[span.lowest(corridor.hangings)].path,
    reach: exact(corridor.limit) + growth.padding_after(visit) + spare,
    drop: growth.lift_after(visit),
  }
}

// A hanging wire lies above the line through any one of its pieces. So a point that's far enough
// below one of those lines is far enough from the whole wire, and from every wire above it.
fn CutLine.height_at(self, x: F64) -> F64 {
  var highest = -F64.infinity()
  for i in 1..@path.size {
    (from, to) = (@path[i - 1], @path[i])
    slope = (to.y - from.y) / (to.x - from.x)
    highest = max(highest, from.y + slope * (x - from.x) - @reach * (1.0 + slope * slope).sqrt())
  }

  highest - @drop
}

fn CutLine.at(self, x: F64) -> Point { Point { x, y: @height_at(x) } }

fn CutLine.excess(self, point: Point) -> F64 { point.y - @height_at(point.x) }

// Points a short step apart, which include the first but not the last.
fn steps(from: Point, to: Point) -> List<Point> {
  count = ((to.x - from.x).abs() / step).ceil().to_int_clamped(1, 10_000)
  List.filled_by(count, i => from.toward(to, F64(i) / F64(count)))
}

fn with_short_edges(polygon: [Point]) -> List<Point> {
  geometry.edges(polygon).flat_map(edge => steps(edge.from, edge.to))
}

fn CutLine.part_below(self, polygon: [Point]) -> List<Point> {
  var kept = List<Point>()
  for edge in geometry.edges(polygon) {
    (start, end) = (@excess(edge.from), @excess(edge.to))
    if start <= 0.0 { kept.push(edge.from) }
    if (start <= 0.0) != (end <= 0.0) {
      kept.push(edge.from.toward(edge.to, start / (start - end)))
    }
  }

  // That leaves a straight edge across each cut, which has to be bent down to the curve.
  with_short_edges(kept).map(point => point.raised(-max(@excess(point), 0.0)))
}

pub fn for_tree(tree: Tree, corridor: Corridor, visit: Visit) -> Cut {
  cut_line = CutLine(corridor, tree.growth, visit)
  polygon = with_short_edges(tree.polygon(corridor.span))
  box = geometry.bounds(polygon)
  (left, right) = (Point { x: box.left, y: 0.0 }, Point { x: box.right, y: 0.0 })
  line = (steps(left, right) + [right]).map(point => cut_line.at(point.x))
  kept = cut_line.part_below(polygon)

  // Where the line has something to take off, only that stretch of it counts.
  over = geometry.edges(polygon)
    .filter(edge => cut_line.excess(edge.from) > 0.0 or cut_line.excess(edge.to) > 0.0)
    .flat_map(edge => [cut_line.at(edge.from.x), cut_line.at(edge.to.x)])

  // Uphill of the middle, the height is taken from the ground right below. So it's also enough for
  // a crew that measures from where it stands, and follows the slope.
  foot = corridor.span.ground_at((box.left + box.right) / 2.0)
  var lowest = F64.infinity()
  for point in if over.is_empty() { line } else { over } {
    lowest = min(lowest, point.y - max(foot, corridor.span.ground_at(point.x)))
  }

  height = meters.rounded_down(lowest)

  // A tree that's all under its line loses nothing.
  level = if over.is_empty() { box.top } else { foot + exact(height) }
  Cut {
    line,
    kept,
    height: max(height, 0),
    depth: meters.rounded_up(box.top - level),
    percent: percent_above(tree.polygon(corridor.span), level),
    can_be_level: height > 0 and box.bottom < level,
  }
}

fn percent_above(polygon: [Point], level: F64) -> Int {
  whole = geometry.area(polygon)
  if whole == 0.0 { return 0 }
  (100.0 * (1.0 - geometry.area_below(polygon, level) / whole)).round().to_int_clamped(0, 100)
}
