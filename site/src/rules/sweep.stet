// All the places that a wire swings through. It swings alike both ways, so this is only the half
// that's toward the tree, where z is positive.
//
// Turned all the way round, a wire would sweep a spindle, which has no hollows. So the distance to
// it has just one valley along any straight line, and the searches here rely on that.
import ./geometry { Gap, Point, Segment, shorter }
import ./space { Spot }
import ./tree { Crown }
import ./valley
import ./wire { Wire }

// How closely a search pins down a place on the wire, and one on a crown, in meters.
const wire_precision = 1e-6
const crown_precision = 1e-5

// This is above any wire.
const out_of_reach = 1e4

// The circle on which one point of the wire swings. `pivot` is the height of its center.
data Circle { x: F64, pivot: F64, radius: F64 }

fn Circle.at(self, angle: F64) -> Spot {
  Spot { x: @x, y: @pivot - @radius * angle.cos(), z: @radius * angle.sin() }
}

// The circles are evenly spaced, and the angle is in radians. `rim` is the wire at its full swing,
// and `widest` is where that's farthest out.
pub type Sweep {
  circles: List<Circle>,
  length: F64,
  angle: F64,
  rim: List<Spot>,
  pub readonly widest: Spot,
} where circles.size >= 2

fn circle_of(wire: Wire, x: F64) -> Circle {
  pivot = wire.left.toward(wire.right, x / wire.right.x).y
  Circle { x, pivot, radius: pivot - wire.height_at(x) }
}

pub fn Sweep.new(wire: Wire, degrees: Int) -> Sweep {
  (length, angle) = (wire.right.x, F64(degrees).to_radians())
  circles = wire.path_to_swing().map(point => circle_of(wire, point.x))
  deepest = valley.bottom(0.0, length, wire_precision, x => -circle_of(wire, x).radius)
  rim = circles.map(circle => circle.at(angle))
  Sweep { circles, length, angle, rim, widest: circle_of(wire, deepest.at).at(angle) }
}

fn Sweep.circle_at(self, x: F64) -> Circle {
  place = x / @length * F64(@circles.size - 1)
  i = place.floor().to_int_clamped(0, @circles.size - 2)
  (before, after, share) = (@circles[i], @circles[i + 1], place - F64(i))
  Circle {
    x,
    pivot: before.pivot + (after.pivot - before.pivot) * share,
    radius: before.radius + (after.radius - before.radius) * share,
  }
}

// The outline of all that the wire rises through, as it's seen from the side.
pub fn Sweep.side_view(self) -> List<Point> {
  (@rim + @circles.reversed().map(circle => circle.at(0.0))).map(spot => spot.side_view())
}

// How far out one point of the wire swings.
pub fn Sweep.width_at(self, x: F64) -> F64 { @circle_at(x).at(@angle).z }

// The shortest way from a crown, less its padding, to the wire at any angle. It's endless if there
// are no corners.
pub fn Sweep.gap_from(self, crown: Crown) -> Gap {
  top = crown.top()
  peak = top.max_by(corner => corner.y)
    else return Gap { from: @widest.side_view(), to: @widest.side_view(), length: F64.infinity() }

  // A good start rules out most of the rest. The peak may have grown past the wire on its way up.
  passing = @circle_at(min(max(peak.x, 0.0), @length)).at(@angle).y
  start = Point { ..peak, y: min(max(passing, peak.y - crown.lift), peak.y) }
  var best = @gap_to_rim(crown, @gap_from_point(start, crown.aside))
  var wall = @wall_across(best)

  // Short of its full swing, the wire can only be nearest to something that's below it. So just
  // the top of the crown's growth counts.
  for edge in geometry.edges(top) {
    at_least = min(wall.distance_to(edge.from, crown.aside), wall.distance_to(edge.to, crown.aside))
    if max(at_least, 0.0) >= best.length - crown_precision { continue }
    if @is_over_the_rim(edge, crown.aside, best.length) { continue }
    found = @gap_from_edge(edge, crown.aside)
    if found.length < best.length { (best, wall) = (found, @wall_across(found)) }
  }

  best
}

// A plane that has all of the sweep behind it, so nothing is nearer to the wire than to this.
data Wall { facing: Spot, offset: F64 }

fn Wall.distance_to(self, point: Point, aside: F64) -> F64 {
  @facing.dot(space.at(point, aside)) - @offset
}

// The wall that's square to a gap.
fn Sweep.wall_across(self, gap: Gap) -> Wall {
  length = max(gap.length, crown_precision)
  (x, y) = ((gap.from.x - gap.to.x) / length, (gap.from.y - gap.to.y) / length)
  facing = Spot { x, y, z: max(1.0 - x * x - y * y, 0.0).sqrt() }
  angle = min(facing.z.atan2(-y), @angle)
  gain = facing.z * angle.sin() - y * angle.cos()
  var offset = -F64.infinity()
  for circle in @circles {
    offset = max(offset, x * circle.x + y * circle.pivot + gain * circle.radius)
  }

  Wall { facing, offset }
}

// Whether all of the wire that's within reach of an edge is nearest to it at its full swing.
fn Sweep.is_over_the_rim(self, edge: Segment, aside: F64, reach: F64) -> Bool {
  start = @circles[0].pivot
  slope = (@circles[@circles.size - 1].pivot - start) / @length
  below = start
    + slope.abs() * reach
    + max(slope * edge.from.x - edge.from.y, slope * edge.to.x - edge.to.y)
  aside.atan2(below) >= @angle
}

// Where along the spindle it's nearest to a point, and the square of that distance.
fn Sweep.nearest_circle(self, point: Point, aside: F64) -> valley.Bottom {
  valley.bottom(0.0, @length, wire_precision, x => {
    circle = @circle_at(x)
    below = circle.pivot - point.y
    outside = max((below * below + aside * aside).sqrt() - circle.radius, 0.0)
    (x - point.x) * (x - point.x) + outside * outside
  })
}

// The wire is swung as far toward the point as it goes. If the point is inside its circle, the wire
// meets the crown further out.
fn Sweep.gap_from_point(self, point: Point, aside: F64) -> Gap {
  circle = @circle_at(@nearest_circle(point, aside).at)
  below = circle.pivot - point.y
  out = max(circle.radius * circle.radius - below * below, aside * aside).sqrt()
  gap_between(point, aside, circle.at(min(out.atan2(below), @angle)))
}

fn Sweep.gap_from_edge(self, edge: Segment, aside: F64) -> Gap {
  precision = crown_precision / edge.from.distance_to(edge.to)
  nearest = valley.bottom(0.0, 1.0, precision, share => {
    @nearest_circle(edge.from.toward(edge.to, share), aside).value
  })

  @gap_from_point(edge.from.toward(edge.to, nearest.at), aside)
}

fn gap_between(point: Point, aside: F64, spot: Spot) -> Gap {
  flat = Gap.between(point, spot.side_view())
  Gap { ..flat, length: flat.length.hypot(max(aside - spot.z, 0.0)) }
}

// A straight piece of the rim, with each z changed to how far it falls short of a crown's face.
data Stretch { start: Spot, end: Spot, flat: Segment }

fn Stretch.new(start: Spot, end: Spot, aside: F64) -> Stretch {
  Stretch {
    start: Spot { ..start, z: max(aside - start.z, 0.0) },
    end: Spot { ..end, z: max(aside - end.z, 0.0) },
    flat: Segment { from: start.side_view(), to: end.side_view() },
  }
}

// What's left of a distance for the side view, once some of it has gone across the line.
fn room_in(distance: F64, across: F64) -> F64 {
  max(distance * distance - across * across, 0.0).sqrt()
}

// The parts of the rim that may be within reach of a crown. One is split where it passes the face.
fn Sweep.stretches_near(self, crown: Crown, reach: F64) -> List<Stretch> {
  (box, aside) = (geometry.bounds_of_all(crown.pieces), crown.aside)
  var near = List<Stretch>()
  for i in max(@rim.partition_point(spot => spot.x < box.left - reach), 1)..@rim.size {
    (start, end) = (@rim[i - 1], @rim[i])
    if start.x > box.right + reach { break }
    room = room_in(reach, max(aside - max(start.z, end.z), 0.0))
    if box.is_farther(start.side_view(), end.side_view(), room) { continue }
    if (start.z < aside) == (end.z < aside) {
      near.push(Stretch(start, end, aside))
    } else {
      crossing = start.toward(end, (aside - start.z) / (end.z - start.z))
      near.extend([Stretch(start, crossing, aside), Stretch(crossing, end, aside)])
    }
  }

  near
}

// The shortest way to the wire at its full swing, unless the known one is shorter.
fn Sweep.gap_to_rim(self, crown: Crown, known: Gap) -> Gap {
  (near, peak) = (@stretches_near(crown, known.length), @widest.side_view())
  var best = known
  for piece in crown.pieces {
    box = geometry.bounds(piece)

    // Only the widest point can be nearer to the middle of a face than the rim is to its edges.
    if box.has(peak) and geometry.encloses(piece, peak) {
      return gap_between(peak, crown.aside, @widest)
    }

    for stretch in near {
      room = room_in(best.length, min(stretch.start.z, stretch.end.z))
      if box.is_farther(stretch.flat.from, stretch.flat.to, room) { continue }
      around = stretch.flat.bounds()
      for i, from in piece {
        to = piece[(i + 1) % piece.size]
        if around.is_farther(from, to, room) { continue }
        best = shorter(best, space.gap(Segment { from, to }, stretch.start, stretch.end))
      }
    }
  }

  best
}

// The lowest height at x that's within `reach` of the wire, for something that's `aside` from it.
pub fn Sweep.floor_at(self, x: F64, aside: F64, reach: F64) -> F64? {
  (from, to) = (max(x - reach, 0.0), min(x + reach, @length))
  if from > to { return none }
  lowest = valley.bottom(from, to, wire_precision, along => {
    @circle_at(along).floor(@angle, aside, room_in(reach, along - x))
  })

  if lowest.value < out_of_reach { lowest.value } else { none }
}

// The same for one point of the wire. If it falls short, this says by how much, to lead a search.
fn Circle.floor(self, angle: F64, aside: F64, reach: F64) -> F64 {
  outer = @radius + reach
  if aside <= outer * angle.sin() { return @pivot - (outer * outer - aside * aside).sqrt() }
  swung = @at(angle)
  across = aside - swung.z
  if across > reach { return out_of_reach + (across - reach) }
  swung.y - room_in(reach, across)
}
