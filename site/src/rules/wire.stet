// A wire that hangs between two fixed ends, in a catenary. Its left end is at x = 0.
import ./geometry { Point }

// The curvature of a wire that's pulled straight. It isn't zero, since the formulas divide by it.
const taut = 1e-12

// How far the straight pieces that stand in for the curve may stray from it, in meters.
const path_tolerance = 0.0005

// The curvature is that of the curve's lowest point, which is the wire's weight for each meter over
// its horizontal tension. With more of it, the wire is longer and hangs lower all the way along.
pub type Wire { pub readonly left: Point, pub readonly right: Point, pub readonly curvature: F64 }

pub fn Wire.straight(left_height: F64, right: Point) -> Wire {
  Wire { left: Point { x: 0.0, y: left_height }, right, curvature: taut }
}

// The length that the wire would have if its ends were level.
fn Wire.level_length(self) -> F64 { 2.0 * (@curvature * @right.x / 2.0).sinh() / @curvature }

pub fn Wire.length(self) -> F64 { @level_length().hypot(@right.y - @left.y) }

// The slope at mid-span is the sinh of this.
fn Wire.tilt(self) -> F64 { ((@right.y - @left.y) / @level_length()).asinh() }

// This is a difference of two coshes, written as a product so that it stays exact for a taut wire.
pub fn Wire.height_at(self, x: F64) -> F64 {
  half = @curvature / 2.0
  @left.y + (half * x).sinh() * (@tilt() + half * (x - @right.x)).sinh() / half
}

// How far the middle of the wire is below the straight line between its ends.
pub fn Wire.sag(self) -> F64 { (@left.y + @right.y) / 2.0 - @height_at(@right.x / 2.0) }

// Whether some of a polygon is straight above the wire, for one that doesn't touch it. That can
// only be so at a corner, or along an edge that's over the whole span.
pub fn Wire.runs_under(self, polygon: [Point]) -> Bool {
  polygon.any(corner => 0.0 <= corner.x <= @right.x and corner.y > @height_at(corner.x))
    or geometry.edges(polygon).any(edge => edge.passes_over(@left))
}

// Finds, by halving, the tightest wire between the same ends that's slack enough.
fn Wire.slackened_until(self, is_slack_enough: fn(Wire) -> Bool) -> Wire {
  // The slackest that's tried sags by seven times its span, which is beyond any that can be
  // entered.
  var tight = taut, slack = 10.0 / @right.x
  for _ in 0..60 {
    middle = (tight + slack) / 2.0
    if is_slack_enough(Wire { ..self, curvature: middle }) {
      slack = middle
    } else {
      tight = middle
    }
  }

  Wire { ..self, curvature: slack }
}

pub fn Wire.through(self, point: Point) -> Wire {
  @slackened_until(wire => wire.height_at(point.x) <= point.y)
}

// The same wire with its length multiplied. If it would be too short to reach, it's straight.
pub fn Wire.stretched(self, factor: F64) -> Wire {
  if factor == 1.0 { return self }
  length = @length() * factor
  @slackened_until(wire => wire.length() >= length)
}

pub fn Wire.lowered(self, extra_sag: F64) -> Wire {
  if extra_sag == 0.0 { return self }
  sag = @sag() + extra_sag
  @slackened_until(wire => wire.sag() >= sag)
}

pub fn Wire.points(self, pieces: Size) -> List<Point> {
  require pieces >= 1

  List.filled_by(pieces + 1, i => {
    x = @right.x * F64(i) / F64(pieces)
    Point { x, y: @height_at(x) }
  })
}

// A straight piece of width w strays by curvature × w² / 8 from a curve.
fn Wire.path_for(self, curvature: F64) -> List<Point> {
  widest = (8.0 * path_tolerance / curvature).sqrt()
  @points((@right.x / widest).ceil().to_int_clamped(1, 10_000))
}

// The curve as straight pieces to measure to.
pub fn Wire.path(self) -> List<Point> { @path_for(@curvature) }

// On a steep wire, a piece strays further straight down than square to the curve, and swinging
// turns that across the line. So these pieces are shorter, by how steep the wire gets.
pub fn Wire.path_to_swing(self) -> List<Point> {
  steepness = (@tilt().abs() + @curvature * @right.x / 2.0).cosh()
  @path_for(@curvature * steepness)
}
