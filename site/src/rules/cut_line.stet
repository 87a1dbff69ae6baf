// The line that a crown has to be under, to stay clear until the next visit.
import ./clearance { Corridor }
import ./geometry { Point, Segment }
import ./meters { exact }
import ./span
import ./sweep { Sweep }
import ./tree { Tree }
import ./work_order { Visit }

// The cut has a few millimeters to spare, which covers following its curve in straight steps. They
// are measured square to the wire, since beside a steep one, a drop gains hardly any distance.
const spare = 0.005
const step = 0.25

// Beside the wire, the curve can bend sharply, so it's followed in steps that are halved until
// their middles stray by less than this. It then needs less to spare.
const stray = 0.0005
const spare_beside = 0.002

// Where the wire is out of reach, the line is this high, which is above any crown.
pub const sky = 1000.0

// For a tree at 0, it's a curve that stays `reach` from the lowest wire, and is then moved down by
// `drop`. For any other, a higher wire may swing nearer, so it's the lowest of each wire's curve.
pub type CutLine =
  | in_line(path: List<Point>, reach: F64, drop: F64)
  | beside(curves: List<List<Point>>)

// This undoes the growth that's to come, so what's on the line just reaches the limit at the visit.
pub fn CutLine.new(corridor: Corridor, tree: Tree, visit: Visit) -> CutLine {
  (reach, drop) =
    (exact(corridor.limit) + tree.growth.padding_after(visit), tree.growth.lift_after(visit))

  // Swinging only takes a wire away from what's right below it.
  if tree.aside == 0 {
    return :in_line(corridor.hangings[span.lowest(corridor.hangings)].path, reach + spare, drop)
  }

  margin = Margin { aside: exact(tree.aside), reach: reach + spare_beside, drop }
  box = geometry.bounds(tree.polygon(corridor.span))
  var curves = List<List<Point>>()
  for sweep in corridor.outer_sweeps {
    is_in_reach = tree.aside < meters.rounded_up(sweep.widest.z + reach)
    if is_in_reach { curves.push(margin.curve_under(sweep, box.left, box.right)) }
  }

  :beside(curves)
}

data Margin { aside: F64, reach: F64, drop: F64 }

fn Margin.under(self, sweep: Sweep, x: F64) -> Point {
  Point { x, y: sweep.floor_at(x, @aside, @reach).map(floor => floor - @drop) else sky }
}

// If any of the stretch is within reach, the part that's nearest to the widest swing is.
fn Margin.curve_under(self, sweep: Sweep, left: F64, right: F64) -> List<Point> {
  var curve: List<Point> = [@under(sweep, left)]
  var ahead: List<Point> = [@under(sweep, right), @under(sweep, sweep.widest.x.clamp(left, right))]
  while ahead.pop() is some(to) {
    from = curve[curve.size - 1]
    middle = @under(sweep, (from.x + to.x) / 2.0)
    strayed = Segment { from, to }.nearest_to(middle).distance_to(middle)
    if strayed > stray and to.x - from.x > stray {
      ahead.extend([to, middle])
    } else {
      curve.push(to)
    }
  }

  curve
}

// A hanging wire lies above the line through any one of its pieces. So a point that's far enough
// below one of those lines is far enough from the whole wire, and from every wire above it.
fn height_under(path: [Point], reach: F64, x: F64) -> F64 {
  var highest = -F64.infinity()
  for i in 1..path.size {
    (from, to) = (path[i - 1], path[i])
    slope = (to.y - from.y) / (to.x - from.x)
    highest = max(highest, from.y + slope * (x - from.x) - reach * (1.0 + slope * slope).sqrt())
  }

  highest
}

fn height_on(curve: [Point], x: F64) -> F64 {
  next = curve.partition_point(point => point.x < x)
  (from, to) = (curve[max(next - 1, 0)], curve[min(next, curve.size - 1)])
  if from.x == to.x or x == to.x { return to.y }

  // The wire goes out of reach somewhere in this tiny step, and not gradually.
  if max(from.y, to.y) == sky { return min(from.y, to.y) }
  from.toward(to, (x - from.x) / (to.x - from.x)).y
}

pub fn CutLine.at(self, x: F64) -> Point {
  match self {
    :in_line(path, reach, drop) => Point { x, y: height_under(path, reach, x) - drop }
    :beside(curves) => {
      var y = sky
      for curve in curves { y = min(y, height_on(curve, x)) }
      Point { x, y }
    }
  }
}

pub fn CutLine.excess(self, point: Point) -> F64 { point.y - @at(point.x).y }

// Points a short step apart, and wherever a curve bends. They include the first but not the last.
fn CutLine.steps(self, from: Point, to: Point) -> List<Point> {
  count = ((to.x - from.x).abs() / step).ceil().to_int_clamped(1, 10_000)
  var points = List.filled_by(count, i => from.toward(to, F64(i) / F64(count)))
  :beside(curves) = self else return points
  for curve in curves {
    for bend in curve.filter(it => min(from.x, to.x) < it.x < max(from.x, to.x)) {
      points.push(Point { ..bend, y: from.toward(to, (bend.x - from.x) / (to.x - from.x)).y })
    }
  }

  points.sorted_by(point => (point.x - from.x).abs())
}

pub fn CutLine.between(self, left: F64, right: F64) -> List<Point> {
  @steps(@at(left), @at(right)).map(point => @at(point.x)) + [@at(right)]
}

pub fn CutLine.with_short_edges(self, polygon: [Point]) -> List<Point> {
  geometry.edges(polygon).flat_map(edge => @steps(edge.from, edge.to))
}

pub fn CutLine.part_below(self, polygon: [Point]) -> List<Point> {
  // Each corner that's left, and whether a cut starts at it.
  var corners = List<(Point, Bool)>()
  for edge in geometry.edges(polygon) {
    (start, end) = (@excess(edge.from), @excess(edge.to))
    if start <= 0.0 { corners.push((edge.from, false)) }
    if (start <= 0.0) != (end <= 0.0) {
      corners.push((edge.from.toward(edge.to, start / (start - end)), start <= 0.0))
    }
  }

  // That leaves a straight edge across each cut, which has to be bent to the curve.
  var kept = List<Point>()
  for i, (corner, starts_cut) in corners {
    for point in @steps(corner, corners[(i + 1) % corners.size].0) {
      on_line = @at(point.x)
      kept.push(if starts_cut or on_line.y < point.y { on_line } else { point })
    }
  }

  kept
}
