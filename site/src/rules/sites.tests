// Generated spans and crowns, for tests that shouldn't depend on one wire or one limit.
import ./clearance { Corridor }
import ./meters { Meters }
import ./span {
  Celsius, Condition, Expansion, ExtraSag, Figures, Limit, Slope, Span, SpanLength, Swing,
  WireHeight,
}
import ./tree { Corner, Growth, Rate, Tree }

type Percent = Int where 6 <= it <= 94
type PerMille = Int where 0 <= it <= 150
type Weathers = List<(Celsius, ExtraSag)> where it.size <= 3

// Each figure has the whole range that the page takes. The measured point is placed by its share
// of the span, and by roughly how much the wire sags, so that a wire always fits.
pub data Site {
  length: SpanLength,
  slope: Slope,
  height_a: WireHeight,
  height_b: WireHeight,
  along: Percent,
  sag: PerMille,
  celsius: Celsius,
  expansion: Expansion,
  limit: Limit,
  weathers: Weathers,
}

pub fn Site.span(self) -> Span {
  along = (@length * @along).div(100, :down)
  straight = @height_a + ((@height_b - @height_a) * along.units).div(@length.units, :floor)
  drop = (@length * @sag * 4 * @along * (100 - @along)).div(10_000_000, :down)
  Span {
    length: @length,
    slope: @slope,
    height_a: @height_a,
    height_b: @height_b,
    measured_along: along,
    measured_height: max(straight - drop, 1),
    measured_celsius: @celsius,
  }
}

pub fn Site.figures(self) -> Figures {
  conditions =
    @weathers.map(((celsius, extra_sag)) => Condition { name: "Any", celsius, extra_sag })
  Figures { expansion: @expansion, limit: @limit, conditions }
}

pub fn Site.corridor(self) -> Corridor { Corridor(@span(), @figures()) }

type Offset = Meters where 0 <= it <= 8
type Count = Int where 3 <= it <= 12
type Place = Int where -20 <= it <= 120
type Headroom = Meters where -12 <= it <= 6
type Divisor = Int where 1 <= it <= 25

// A crown that's placed by the wire, so that it's near enough to matter on any span. Its corners
// come in any order, so it may be notched, crossed or flat. `place` is in percent of the span, and
// `headroom` is how far under the limit it starts. Dividing the rates makes most of them lifelike.
pub data Shrub {
  offsets: [(Offset, Offset); 12],
  corners: Count,
  place: Place,
  headroom: Headroom,
  up: Rate,
  out: Rate,
  divisor: Divisor,
}

pub fn Shrub.under(self, corridor: Corridor) -> Tree {
  span = corridor.span
  middle = (span.length * @place).div(100, :floor)
  x = meters.exact(middle.clamp(0, span.length))
  wire = corridor.hangings[corridor.hangings.size - 1].wire
  top = meters.nearest(wire.height_at(x) - span.ground_at(x)) - corridor.limit - @headroom
  outline = @offsets[..@corners].map(((across, down)) => Corner {
    along: middle - 4 + across,
    height: (max(top, 8) - down).clamp(0, 80),
  })

  growth = Growth { up: @up.div(@divisor, :up), out: @out.div(2 * @divisor - 1, :up) }
  Tree { id: 1, name: "Any", outline, growth }
}

type Step = Int where 0 <= it <= 20
type Steps = List<(Step, Step)> where 3 <= it.size <= 6
type Pace = Int where 0 <= it <= 8

// A crown whose corners are on a grid, so that they often coincide or line up.
pub data GridCrown { corners: Steps, up: Pace, out: Pace }

// The grid starts on the ground at `left`, and its cells are this wide and this high.
pub fn GridCrown.tree(self, left: Meters, width: Meters, height: Meters) -> Tree {
  outline = @corners.map(((x, y)) => Corner { along: left + width * x, height: height * y })
  growth = Growth { up: Meters.units(@up * 10), out: Meters.units(@out * 5) }
  Tree { id: 1, name: "Any", outline, growth }
}

type Share = Int where 0 <= it <= 110

// A crown beside a span that has wind. `across` is in percent of how far out the wire and the limit
// reach, with four years' growth, and `raised` is in percent of the sag.
pub data Scene {
  site: Site,
  gale: (Celsius, ExtraSag),
  swings: [Swing; 3],
  shrub: Shrub,
  across: Share,
  raised: Share,
}

pub fn Scene.figures(self) -> Figures {
  weathers = @site.weathers[..min(@site.weathers.size, 2)] + [@gale]
  var figures = Site { ..@site, weathers }.figures()
  for i, edit condition in figures.conditions { condition.swing = @swings[i] }
  figures
}

pub fn Scene.corridor(self) -> Corridor { Corridor(@site.span(), @figures()) }

pub fn Scene.tree(self) -> Tree {
  corridor = @corridor()
  (tree, gale) = (@shrub.under(corridor), corridor.hangings[corridor.hangings.size - 1])
  lift = meters.nearest(gale.wire.sag() * F64(@raised) / 100.0)
  widest = gale.sweeps.last()?.widest.z else 0.0
  reach = meters.nearest(widest) + corridor.limit + tree.growth.out * 4
  Tree {
    ..tree,
    outline: tree.outline.map(corner => Corner { ..corner, height: min(corner.height + lift, 80) }),
    aside: min((reach * @across).div(100, :up), 50),
  }
}
