fn level_wire(span: F64, sag: F64) -> Wire {
  Wire.straight(12.0, Point { x: span, y: 12.0 }).through(Point { x: span / 2.0, y: 12.0 - sag })
}

test "a level wire is the textbook catenary" {
  // With a = 100, the sag is a (cosh(40 / a) - 1), and the length is 2a sinh(40 / a).
  wire = level_wire(80.0, 8.107237)
  expect wire.curvature.is_near(0.01, 1e-8)
  expect wire.length().is_near(82.150465, 1e-5)
  expect wire.height_at(20.0).is_near(12.0 - 8.107237 + 2.006676, 1e-5)
}

test "warming lowers the wire by what the lineman's formula gives" {
  // For a shallow curve, sag² grows by 3/8 × span × the added length: 1 + 22.5 × 0.072 = 1.619².
  hot = level_wire(60.0, 1.0).stretched(1.0 + 20e-6 * 60.0)
  expect hot.sag().is_near(1.619, 0.002)
}

test "a wire that shrinks too far to reach is straight" {
  cold = level_wire(60.0, 0.2).stretched(0.999)
  expect cold.sag().abs() < 1e-6 and cold.path().size == 2
}

test "extra sag is added in the middle" {
  expect level_wire(60.0, 1.0).lowered(0.75).height_at(30.0).is_near(10.25, 1e-9)
}

type Span = Int where 10 <= it <= 300
type Percent = Int where 5 <= it <= 95
type Rise = Int where -40 <= it <= 40
type Drop = Int where 0 <= it <= 40

fn fitted(span: Span, rise: Rise, along: Percent, drop: Drop) -> (Wire, Point) {
  length = F64(span)
  straight = Wire.straight(20.0, Point { x: length, y: 20.0 + length * F64(rise) / 100.0 })
  x = length * F64(along) / 100.0
  point = Point { x, y: straight.height_at(x) - length * F64(drop) / 1000.0 }
  (straight.through(point), point)
}

test "the wire meets both ends and the point" (span: Span, rise: Rise, along: Percent, drop: Drop) {
  (wire, point) = fitted(span, rise, along, drop)
  for known in [wire.left, point, wire.right] {
    expect wire.height_at(known.x).is_near(known.y, 1e-6)
  }
}

test "the path follows the curve" (span: Span, rise: Rise, along: Percent, drop: Drop) {
  (wire, _) = fitted(span, rise, along, drop)
  path = wire.path()
  var length = 0.0
  for i in 1..path.size {
    length += path[i - 1].distance_to(path[i])
    middle = path[i - 1].toward(path[i], 0.5)
    cosine = (path[i].x - path[i - 1].x) / path[i - 1].distance_to(path[i])
    expect (middle.y - wire.height_at(middle.x)).abs() * cosine <= 0.00051
  }

  expect length.is_near(wire.length(), 0.002)
}

test "a longer wire is nowhere higher" (span: Span, rise: Rise, along: Percent, drop: Drop) {
  (wire, _) = fitted(span, rise, along, drop)
  longer = wire.stretched(1.001)
  for point in wire.points(20) { expect longer.height_at(point.x) <= point.y + 1e-9 }
}
