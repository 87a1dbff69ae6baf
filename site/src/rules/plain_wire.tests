// A slow model of the wire, written from README.md. It calls none of the code that it checks, and
// finds by trial what wire.stet has formulas for.
import ./meters { Meters }
import ./span { Figures, Span }

// A catenary that starts `start` high at x = 0, and whose slope at x is sinh(tilt + bend × x).
pub data Curve { width: F64, start: F64, tilt: F64, bend: F64 }

pub fn float(length: Meters) -> F64 { F64(length.units) * 0.01 }

pub fn ground(span: Span, x: F64) -> F64 { 0.01 * F64(span.slope) * x }

// The integrals of e to the plus and to the minus (tilt + bend × x), from 0 to x.
fn Curve.integrals(self, x: F64) -> (F64, F64) {
  (@tilt.exp() * (@bend * x).expm1() / @bend, -(-@tilt).exp() * (-@bend * x).expm1() / @bend)
}

pub fn Curve.height_at(self, x: F64) -> F64 {
  (plus, minus) = @integrals(x)
  @start + (plus - minus) / 2.0
}

pub fn Curve.length_to(self, x: F64) -> F64 {
  (plus, minus) = @integrals(x)
  (plus + minus) / 2.0
}

fn least_where(from: F64, to: F64, is_enough: fn(F64) -> Bool) -> F64 {
  var low = from, high = to
  for _ in 0..60 {
    middle = (low + high) / 2.0
    if is_enough(middle) { high = middle } else { low = middle }
  }

  high
}

// Tilts a curve from pole A until it meets pole B.
fn aimed(span: Span, bend: F64) -> Curve {
  curve = Curve { width: float(span.length), start: float(span.height_a), tilt: 0.0, bend }
  end = float(span.height_b) + ground(span, curve.width)
  tilt = least_where(-20.0, 20.0, tilt => Curve { ..curve, tilt }.height_at(curve.width) >= end)
  Curve { ..curve, tilt }
}

fn tightest(span: Span, is_slack_enough: fn(Curve) -> Bool) -> Curve {
  aimed(span, least_where(1e-13, 15.0 / float(span.length), it => is_slack_enough(aimed(span, it))))
}

// Whether a point is above one of the curves and below another.
pub fn passes_through(curves: [Curve], x: F64, y: F64) -> Bool {
  over = curves.filter(curve => 0.0 <= x <= curve.width).map(curve => curve.height_at(x) - y)
  over.any(height => height >= 0.0) and over.any(height => height <= 0.0)
}

// The wire as measured, and then in each condition.
pub fn curves(span: Span, figures: Figures) -> List<Curve> {
  (width, along) = (float(span.length), float(span.measured_along))
  height = float(span.measured_height) + ground(span, along)
  measured = tightest(span, curve => curve.height_at(along) <= height)
  [measured] + figures.conditions.map(condition => {
    millionths = F64(figures.expansion.units * (condition.celsius - span.measured_celsius)) / 10.0
    length = measured.length_to(width) * (1.0 + millionths / 1e6)
    warmed = tightest(span, curve => curve.length_to(width) >= length)
    if condition.extra_sag == 0 { return warmed }
    lower = min(warmed.height_at(width / 2.0), measured.height_at(width / 2.0))
    middle = lower - float(condition.extra_sag)
    tightest(span, curve => curve.height_at(width / 2.0) <= middle)
  })
}
