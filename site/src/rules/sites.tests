// Generated spans, for tests that shouldn't depend on one wire or one limit.
import ./clearance { Corridor }
import ./meters { Meters }
import ./span {
  Celsius, Condition, Expansion, ExtraSag, Figures, Limit, Slope, Span, SpanLength, WireHeight,
}

type Percent = Int where 6 <= it <= 94
type PerMille = Int where 0 <= it <= 150
type Weathers = List<(Celsius, ExtraSag)> where it.size <= 3

// Each figure has the whole range that the page takes. The measured point is placed by its share
// of the span, and by roughly how much the wire sags, so that a wire always fits.
pub data Site {
  length: SpanLength,
  slope: Slope,
  height_a: WireHeight,
  height_b: WireHeight,
  along: Percent,
  sag: PerMille,
  celsius: Celsius,
  expansion: Expansion,
  limit: Limit,
  weathers: Weathers,
}

pub fn Site.span(self) -> Span {
  along = (@length * @along).div(100, :down)
  straight = @height_a + ((@height_b - @height_a) * along.units).div(@length.units, :floor)
  drop = (@length * @sag * 4 * @along * (100 - @along)).div(10_000_000, :down)
  Span {
    length: @length,
    slope: @slope,
    height_a: @height_a,
    height_b: @height_b,
    measured_along: along,
    measured_height: max(straight - drop, 1),
    measured_celsius: @celsius,
  }
}

pub fn Site.figures(self) -> Figures {
  conditions =
    @weathers.map(((celsius, extra_sag)) => Condition { name: "Any", celsius, extra_sag })
  Figures { expansion: @expansion, limit: @limit, conditions }
}

pub fn Site.corridor(self) -> Corridor {
  Corridor { span: @span(), hangings: @span().hangings(@figures()), limit: @limit }
}
