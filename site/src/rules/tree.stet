// A tree is the outline of its crown, where that stands, and how fast it grows.
import json { Json }
import ./geometry { Gap, Point }
import ./meters { Meters, exact }
import ./span { Along, Span }

pub const most_corners = 48

pub type CrownHeight = Meters where 0 <= it <= 80, "must be from 0 to 80 m"
pub type Rate = Meters where 0 <= it <= 5, "must be from 0 to 5 m a year"
pub type Aside = Meters where 0 <= it <= 50, "must be from 0 to 50 m"
pub type Year = Int where 0 <= it <= 50

pub data Corner is Json { along: Along, height: CrownHeight }
pub type Outline = List<Corner> where 3 <= it.size <= most_corners, "must have 3 to 48 corners"

// Each year, every part of the crown puts out shoots that reach `up` straight up, and `out` in any
// direction.
pub data Growth is Json { up: Rate, out: Rate }

// As seen from pole A.
pub table Side | label: Str {
  left         | "Left"
  right        | "Right"
}

pub Side is Json

// Why a tree has to be left alone, if it does.
pub table Hold   | label: Str {
  no             | "No"
  owner_refused  | "Owner refused"
  nesting_birds  | "Nesting birds"
  protected_tree | "Protected tree"
}

pub Hold is Json

// `aside` is the level distance from the still wire to the crown's nearest edge.
pub data Tree is Json {
  key id: Int,
  name: Text,
  outline: Outline,
  growth: Growth,
  aside: Aside = 0,
  side: Side = :left,
  hold: Hold = :no,
}

// Each piece starts `aside` from the still wire, and goes on away from it. A crown is all that lies
// within `padding` of any of them.
pub data Crown { pieces: List<List<Point>>, lift: F64, padding: F64, aside: F64 }
  where pieces.size >= 1

pub fn Growth.padding_after(self, years: Year) -> F64 { exact(@out) * F64(years) }

// The padding raises the top too, so this is only the rest of the upward growth.
pub fn Growth.lift_after(self, years: Year) -> F64 {
  max(exact(@up) - exact(@out), 0.0) * F64(years)
}

// The polygon comes first, and then the strip that each of its edges sweeps as it rises. Each strip
// is wound the same way, so that they can be filled as one shape.
pub fn Growth.grow(self, polygon: [Point], years: Year, aside: Meters) -> Crown {
  lift = @lift_after(years)
  var pieces: List<List<Point>> = [polygon]
  for edge in geometry.edges(polygon) {
    (left, right) = if edge.from.x < edge.to.x {
      (edge.from, edge.to)
    } else {
      (edge.to, edge.from)
    }

    pieces.push([left, right, right.raised(lift), left.raised(lift)])
  }

  Crown { pieces, lift, padding: @padding_after(years), aside: exact(aside) }
}

pub fn Tree.is_on_hold(self) -> Bool { @hold != :no }

pub fn Tree.polygon(self, span: Span) -> List<Point> {
  @outline.map(corner => span.point_at(exact(corner.along), exact(corner.height)))
}

pub fn Tree.crown_in(self, span: Span, year: Year) -> Crown {
  @growth.grow(@polygon(span), year, @aside)
}

// The outline, raised by all of its growth upward.
pub fn Crown.top(self) -> List<Point> { @pieces[0].map(corner => corner.raised(@lift)) }

// The shortest way from the crown's surface to a wire's path.
pub fn Crown.gap_to(self, path: [Point]) -> Gap {
  require path.size >= 2

  flat = geometry.shortest_gap(@pieces, path)
  @padded(Gap { ..flat, length: flat.length.hypot(@aside) })
}

// What the padding leaves of a gap from one of the pieces.
pub fn Crown.padded(self, inner: Gap) -> Gap {
  if inner.length <= @padding { return Gap.between(inner.to, inner.to) }
  from = inner.from.toward(inner.to, @padding / inner.length)
  Gap { from, to: inner.to, length: inner.length - @padding }
}
