// All the places that a wire swings through. It swings alike both ways, so this is only the half
// that's toward the tree, where z is positive.
//
// Turned all the way round, a wire would sweep a spindle, which has no hollows. So the distance to
// it has just one valley along any straight line, and the searches here rely on that.
import ./geometry { Gap, Point, Segment, shorter }
import ./space { Spot }
import ./tree { Crown }
import ./valley
import ./wire { Wire }

// How closely a search pins down a place on the wire, and one on a crown, in meters.
const wire_precision = 1e-6
const crown_precision = 1e-5

// This is above any wire.
const out_of_reach = 1e4

// The circle on which one point of the wire swings. `pivot` is the height of its center.
data Circle { x: F64, pivot: F64, radius: F64 }

fn Circle.at(self, angle: F64) -> Spot {
  Spot { x: @x, y: @pivot - @radius * angle.cos(), z: @radius * angle.sin() }
}

// The circles are evenly spaced, and the angle is in radians. `rim` is the wire at its full swing,
// and `widest` is where that's farthest out.
pub type Sweep {
  circles: List<Circle>,
  length: F64,
  angle: F64,
  pub readonly rim: List<Spot>,
  pub readonly widest: Spot,
}

fn circle_of(wire: Wire, x: F64) -> Circle {
  pivot = wire.left.toward(wire.right, x / wire.right.x).y
  Circle { x, pivot, radius: pivot - wire.height_at(x) }
}

pub fn Sweep.new(wire: Wire, degrees: Int) -> Sweep {
  (length, angle) = (wire.right.x, F64(degrees).to_radians())
  circles = wire.path_to_swing().map(point => circle_of(wire, point.x))
  deepest = valley.bottom(0.0, length, wire_precision, x => -circle_of(wire, x).radius)
  rim = circles.map(circle => circle.at(angle))
  Sweep { circles, length, angle, rim, widest: circle_of(wire, deepest.at).at(angle) }
}

fn Sweep.circle_at(self, x: F64) -> Circle {
  place = x / @length * F64(@circles.size - 1)
  i = place.floor().to_int_clamped(0, @circles.size - 2)
  (before, after, share) = (@circles[i], @circles[i + 1], place - F64(i))
  Circle {
    x,
    pivot: before.pivot + (after.pivot - before.pivot) * share,
    radius: before.radius + (after.radius - before.radius) * share,
  }
}

// How far out one point of the wire swings.
pub fn Sweep.width_at(self, x: F64) -> F64 { @circle_at(x).at(@angle).z }

// The shortest way from a crown, less its padding, to the wire at any angle.
pub fn Sweep.gap_from(self, crown: Crown) -> Gap {
  // Short of its full swing, the wire can only be nearest to something that's below it. So just
  // the top of the crown's growth counts.
  var best = Gap { from: @widest.side_view(), to: @widest.side_view(), length: F64.infinity() }
  for edge in geometry.edges(crown.top()) {
    best = shorter(best, @gap_from_edge(edge, crown.aside))
  }

  @gap_to_rim(crown, best)
}

// Where along the spindle it's nearest to a point, and the square of that distance.
fn Sweep.nearest_circle(self, point: Point, aside: F64) -> valley.Bottom {
  valley.bottom(0.0, @length, wire_precision, x => {
    circle = @circle_at(x)
    below = circle.pivot - point.y
    outside = max((below * below + aside * aside).sqrt() - circle.radius, 0.0)
    (x - point.x) * (x - point.x) + outside * outside
  })
}

// The wire is swung as far toward the point as it goes. If the point is inside its circle, the wire
// meets the crown further out.
fn Sweep.swung_toward(self, point: Point, aside: F64) -> Spot {
  circle = @circle_at(@nearest_circle(point, aside).at)
  below = circle.pivot - point.y
  out = max(circle.radius * circle.radius - below * below, aside * aside).sqrt()
  circle.at(min(out.atan2(below), @angle))
}

fn Sweep.gap_from_edge(self, edge: Segment, aside: F64) -> Gap {
  precision = crown_precision / edge.from.distance_to(edge.to)
  nearest = valley.bottom(0.0, 1.0, precision, share => {
    @nearest_circle(edge.from.toward(edge.to, share), aside).value
  })

  point = edge.from.toward(edge.to, nearest.at)
  gap_between(point, aside, @swung_toward(point, aside))
}

fn gap_between(point: Point, aside: F64, spot: Spot) -> Gap {
  flat = Gap.between(point, spot.side_view())
  Gap { ..flat, length: flat.length.hypot(max(aside - spot.z, 0.0)) }
}

// The rim, with each z changed to how far it falls short of the crown's face.
fn Sweep.rim_short_of(self, aside: F64) -> List<Spot> {
  var path = List<Spot>()
  for i, spot in @rim {
    if i > 0 and (@rim[i - 1].z < aside) != (spot.z < aside) {
      crossing = spot.toward(@rim[i - 1], (aside - spot.z) / (@rim[i - 1].z - spot.z))
      path.push(Spot { ..crossing, z: 0.0 })
    }

    path.push(Spot { ..spot, z: max(aside - spot.z, 0.0) })
  }

  path
}

// The shortest way to the wire at its full swing, unless the known one is shorter.
fn Sweep.gap_to_rim(self, crown: Crown, known: Gap) -> Gap {
  (path, peak) = (@rim_short_of(crown.aside), @widest.side_view())
  var best = known
  for piece in crown.pieces {
    box = geometry.bounds(piece)

    // Only the widest point can be nearer to the middle of a face than the rim is to its edges.
    if box.has(peak) and geometry.encloses(piece, peak) {
      return gap_between(peak, crown.aside, @widest)
    }

    for i in 1..path.size {
      (start, end) = (path[i - 1], path[i])
      across = min(start.z, end.z)
      room = max(best.length * best.length - across * across, 0.0).sqrt()
      if box.is_farther(start.side_view(), end.side_view(), room) { continue }
      for edge in geometry.edges(piece) { best = shorter(best, space.gap(edge, start, end)) }
    }
  }

  best
}

// The lowest height at x that's within `reach` of the wire, for something that's `aside` from it.
pub fn Sweep.floor_at(self, x: F64, aside: F64, reach: F64) -> F64? {
  (from, to) = (max(x - reach, 0.0), min(x + reach, @length))
  if from > to { return none }
  lowest = valley.bottom(from, to, wire_precision, along => {
    left_over = max(reach * reach - (along - x) * (along - x), 0.0).sqrt()
    @circle_at(along).floor(@angle, aside, left_over)
  })

  if lowest.value < out_of_reach { lowest.value } else { none }
}

// The same for one point of the wire. If it falls short, this says by how much, to lead a search.
fn Circle.floor(self, angle: F64, aside: F64, reach: F64) -> F64 {
  outer = @radius + reach
  if aside <= outer * angle.sin() { return @pivot - (outer * outer - aside * aside).sqrt() }
  swung = @at(angle)
  across = aside - swung.z
  if across > reach { return out_of_reach + (across - reach) }
  swung.y - max(reach * reach - across * across, 0.0).sqrt()
}
