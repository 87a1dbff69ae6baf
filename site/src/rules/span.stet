// What's measured in the field, the figures that the utility gives, and the wires that follow.
import json { Json }
import ./geometry { Point }
import ./meters { Meters, exact }
import ./sweep { Sweep }
import ./wire { Wire }

pub type SpanLength = Meters where 10 <= it <= 300, "must be from 10 to 300 m"
pub type WireHeight = Meters where 1 <= it <= 60, "must be from 1 to 60 m"
pub type Along = Meters where -100 <= it <= 400, "must be from -100 to 400 m"
pub type Slope = Int where -40 <= it <= 40, "must be from -40 to 40%"
pub type Celsius = Int where -60 <= it <= 250, "must be from -60 to 250 °C"
pub type ExtraSag = Meters where 0 <= it <= 5, "must be from 0 to 5 m"
pub type Swing = Int where 0 <= it <= 90, "must be from 0 to 90°"
pub type Limit = Meters where 0.1 <= it <= 15, "must be from 0.1 to 15 m"

// In millionths of the wire's length for each degree Celsius.
pub type Expansion = Decimal(1) where 1 <= it <= 50, "must be from 1 to 50"

// Distances are level, from pole A. Each height is above the ground right below it, and the slope
// is the ground's rise toward pole B, in percent.
pub data Span is Json {
  length: SpanLength,
  slope: Slope,
  height_a: WireHeight,
  height_b: WireHeight,
  measured_along: Along,
  measured_height: WireHeight,
  measured_celsius: Celsius,
}

// Extra sag is for what the temperature doesn't explain, such as ice or creep. The swing is how far
// the wind blows the wire out to either side, in degrees.
pub data Condition is Json {
  name: Text,
  celsius: Celsius,
  extra_sag: ExtraSag = 0,
  swing: Swing = 0,
}

pub data Figures is Json { expansion: Expansion, limit: Limit, conditions: List<Condition> }

// Why no hanging wire goes through the measured point.
pub type Misfit = off_the_span | above_the_ends | too_slack

// The wire in one condition. `path` is where it hangs still, and `sweeps` has all that its wind
// blows it through, if there's any wind.
pub data Hanging { condition: Condition, wire: Wire, path: List<Point>, sweeps: List<Sweep> }
  where path.size >= 2 and sweeps.is_empty() == (condition.swing == 0)

// Where the wire as measured is among a span's hangings.
pub const measured_position: Size = 0

// Turns a distance from pole A and a height above the ground into a point of the side view.
pub fn Span.point_at(self, along: F64, height: F64) -> Point {
  Point { x: along, y: height + @ground_at(along) }
}

pub fn Span.ground_at(self, x: F64) -> F64 { x * F64(@slope) / 100.0 }

pub fn Span.height_of(self, point: Point) -> F64 { point.y - @ground_at(point.x) }

pub fn Span.measured_point(self) -> Point {
  @point_at(exact(@measured_along), exact(@measured_height))
}

pub fn Span.straight_wire(self) -> Wire {
  Wire.straight(exact(@height_a), @point_at(exact(@length), exact(@height_b)))
}

// Right beside a pole every wire is at about the same height, so a point there fixes no curve.
pub fn Span.pole_margin(self) -> Meters { @length.div(20, :up) }

// Outside the middle half, an error in the measured height grows by over a third at mid-span.
pub fn Span.is_measured_near_a_pole(self) -> Bool {
  not (@length <= @measured_along * 4 <= @length * 3)
}

pub fn Span.fit(self) -> Wire {
  if not (@pole_margin() <= @measured_along <= @length - @pole_margin()) {
    fail Misfit.off_the_span
  }

  (straight, point) = (@straight_wire(), @measured_point())
  if point.y > straight.height_at(point.x) + 1e-6 { fail Misfit.above_the_ends }
  wire = straight.through(point)
  if wire.sag() > exact(@length) / 4.0 { fail Misfit.too_slack }
  wire
}

// What it means for a wire to hang in a condition. Its length follows every degree between the
// measuring and the condition. Any extra sag is all added to that wire or to the measured one,
// whichever hangs lower. It swings by that condition's angle, and so does the measured wire, if
// that hangs lower.
pub spec fn hangs_in(hanging: Hanging, condition: Condition, span: Span, figures: Figures) -> Bool {
  fitted = span.straight_wire().through(span.measured_point())
  strain = F64(figures.expansion.units) * 1e-7 * F64(condition.celsius - span.measured_celsius)
  warmed = fitted.stretched(1.0 + strain)
  lower = if warmed.sag() < fitted.sag() { fitted } else { warmed }
  wire = if condition.extra_sag == 0 { warmed } else { lower.lowered(exact(condition.extra_sag)) }
  blows_measured = condition.swing > 0 and wire.sag() < fitted.sag()
  wires_blown = if condition.swing == 0 { 0 } else if blows_measured { 2 } else { 1 }
  hanging.condition == condition
    and identical(hanging.wire, wire)
    and identical(hanging.path, wire.path())
    and hanging.sweeps.size == wires_blown
    and (if condition.swing > 0 { identical(hanging.sweeps[0], Sweep(wire, condition.swing)) })
    and if blows_measured { identical(hanging.sweeps[1], Sweep(fitted, condition.swing)) }
}

// There's a wire as measured, then one for each entered condition, and no other.
pub spec fn are_all_hung(hangings: [Hanging], span: Span, figures: Figures) -> Bool {
  as_measured = Condition {
    name: "As measured",
    celsius: span.measured_celsius,
    extra_sag: 0,
    swing: 0,
  }

  hangings.size == figures.conditions.size + 1
    and hangs_in(hangings[0], as_measured, span, figures)
    and every i, condition in figures.conditions {
      hangs_in(hangings[i + 1], condition, span, figures)
    }
}

// The wire as it was measured comes first, since that's an entered condition too.
pub fn Span.hangings(self, figures: Figures) -> List<Hanging> {
  claim if @fit() succeeds { never fails }
  claim if succeeds { are_all_hung(result, self, figures) }
  claim if succeeds {
    identical(result[measured_position].wire, @straight_wire().through(@measured_point()))
  }

  fitted = @fit()
  as_measured = Condition { name: "As measured", celsius: @measured_celsius }
  per_degree = F64(figures.expansion.units) * 1e-7
  ([as_measured] + figures.conditions).map(condition => {
    warming = F64(condition.celsius - @measured_celsius)
    var wire = fitted.stretched(1.0 + per_degree * warming)
    if condition.extra_sag > 0 {
      // With no elasticity, a cold wire comes out too tight to add a load to.
      if wire.sag() < fitted.sag() { wire = fitted }
      wire = wire.lowered(exact(condition.extra_sag))
    }

    Hanging { condition, wire, path: wire.path(), sweeps: blown(wire, fitted, condition.swing) }
  })
}

// A cold wire also comes out too tight to swing as far as it really would, so its wind blows the
// measured one too.
fn blown(wire: Wire, measured: Wire, swing: Swing) -> List<Sweep> {
  if swing == 0 { return [] }
  if wire.sag() < measured.sag() {
    [Sweep(wire, swing), Sweep(measured, swing)]
  } else {
    [Sweep(wire, swing)]
  }
}

// The position of the wire that hangs lowest. It's lowest all the way along.
pub fn lowest(hangings: [Hanging]) -> Size {
  require not hangings.is_empty()
  claim result < hangings.size
  claim every hanging in hangings {
    not (hanging.wire.curvature > hangings[result].wire.curvature)
  }

  var found = 0
  for i, hanging in hangings {
    if hanging.wire.curvature > hangings[found].wire.curvature { found = i }
  }

  found
}
