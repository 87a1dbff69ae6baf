// A slow model of the distance from a crown beside the line to a swinging wire, written from
// README.md. It calls none of the code that it checks, and knows nothing of spindles or rims.
import ./geometry { Point }
import ./plain_search
import ./plain_wire { Curve, float }
import ./span { Figures, Span }
import ./tree { Growth }

// The search follows only the likeliest patches, so it can be over the true distance. It's never
// under, since each answer is the distance to a real place of the wire.
pub data Grown {
  polygon: List<Point>,
  aside: F64,
  growth: Growth,
  years: Int,
  most_patches: Size = 150,
}

fn Grown.spread(self) -> F64 { float(@growth.out) * F64(@years) }

fn Grown.rise(self) -> F64 { max(float(@growth.up) * F64(@years) - @spread(), 0.0) }

pub fn sag_at(curve: Curve, x: F64) -> F64 {
  curve.start + (curve.height_at(curve.width) - curve.start) * x / curve.width - curve.height_at(x)
}

// A range of places along the wire, of angles, and of how far it's lowered in place of raising the
// crown.
type Patch = [(F64, F64); 3]

fn search(grown: Grown, curve: Curve, whole: Patch) -> F64 {
  var patches: List<Patch> = [whole], best = F64.infinity()
  while not patches.is_empty() {
    var halves = List<(F64, Patch)>()
    for patch in patches {
      [x, angle, drop] = patch.map(((low, high)) => (low + high) / 2.0) else panic("it has three")
      sag = sag_at(curve, x)
      y = curve.height_at(x) + sag * (1.0 - angle.cos()) - drop
      flat = plain_search.distance_from(grown.polygon, x, y)
      across = max(grown.aside - sag * angle.sin(), 0.0)
      best = min(best, flat.hypot(across))
      sizes = [
        curve.length_to(patch[0].1) - curve.length_to(patch[0].0),
        (patch[1].1 - patch[1].0) * sag,
        patch[2].1 - patch[2].0,
      ]
      hope = max(flat - sizes.sum(), 0.0).hypot(max(across - sizes[0] - sizes[1], 0.0))
      if hope >= best - 1e-4 { continue }
      longest = [0, 1, 2].max_by(i => sizes[i]) else panic("it has three")
      (low, high) = patch[longest]
      for half in [(low, (low + high) / 2.0), ((low + high) / 2.0, high)] {
        var smaller = patch
        smaller[longest] = half
        halves.push((hope, smaller))
      }
    }

    halves.sort_by(it => it.0)
    halves.truncate(grown.most_patches)
    patches = halves.map(it => it.1)
  }

  max(best - grown.spread(), 0.0)
}

pub fn distance(grown: Grown, curve: Curve, degrees: Int) -> F64 {
  angle = F64(degrees).to_radians()
  search(grown, curve, [(0.0, curve.width), (-angle, angle), (0.0, grown.rise())])
}

// The same, for just the part of the swing that's within 2 mm of a point in the side view.
pub fn distance_near(grown: Grown, curve: Curve, degrees: Int, point: Point) -> F64 {
  (sag, risen) = (max(sag_at(curve, point.x), 1e-9), point.y - curve.height_at(point.x))
  angles = [-0.002, 0.002].map(by => {
    min((1.0 - (risen + by) / sag).clamp(0.0, 1.0).acos(), F64(degrees).to_radians())
  })

  along = (max(point.x - 0.002, 0.0), min(point.x + 0.002, curve.width))
  search(grown, curve, [along, (angles[0], angles[1]), (0.0, grown.rise())])
}

// A wind swings its condition's own wire, and the wire as measured too, if that hangs lower.
pub fn blown(own: Curve, measured: Curve, degrees: Int) -> List<Curve> {
  middle = own.width / 2.0
  is_lower = measured.height_at(middle) < own.height_at(middle)
  if degrees > 0 and is_lower { [own, measured] } else { [own] }
}

// The least distance to the wire as measured, in each condition, and between them.
pub fn clearance(grown: Grown, span: Span, figures: Figures) -> F64 {
  curves = plain_wire.curves(span, figures)
  var least = distance(grown, curves[0], 0)
  for i, condition in figures.conditions {
    for curve in blown(curves[i + 1], curves[0], condition.swing) {
      least = min(least, distance(grown, curve, condition.swing))
    }
  }

  if grown.polygon.any(it => plain_wire.passes_through(curves, it.x, it.y)) {
    least = min(least, max(grown.aside - grown.spread(), 0.0))
  }

  least
}
