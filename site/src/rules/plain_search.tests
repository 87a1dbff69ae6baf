// A slow model of the distance from a grown crown to a wire, written from README.md. It calls none
// of the code that it checks, and has no strips or paths. It lowers points of the true curve in
// place of raising the crown, and searches for the one that comes nearest to the outline.
import ./geometry { Point }
import ./plain_wire { Curve, float, ground }
import ./span { Span }
import ./tree { Growth, Tree }

// How far the answer may be over the true distance, in meters. It's never under.
const precision = 0.0005

pub fn corners(tree: Tree, span: Span) -> List<Point> {
  tree.outline.map(corner => {
    Point { x: float(corner.along), y: ground(span, float(corner.along)) + float(corner.height) }
  })
}

// A point is inside if the outline turns all the way round it.
pub fn distance_from(polygon: [Point], x: F64, y: F64) -> F64 {
  var nearest = F64.infinity(), degrees = 0.0
  for i, corner in polygon {
    next = polygon[(i + 1) % polygon.size]
    (ax, ay, bx, by) = (corner.x - x, corner.y - y, next.x - x, next.y - y)
    (cross, dot) = (ax * by - ay * bx, ax * bx + ay * by)
    degrees += cross.atan2(dot).to_degrees()
    nearest = min(nearest, ax.hypot(ay))
    if dot < ax * ax + ay * ay and dot < bx * bx + by * by {
      nearest = min(nearest, cross.abs() / (bx - ax).hypot(by - ay))
    }
  }

  if degrees.abs() > 180.0 { 0.0 } else { nearest }
}

// The stretch of wire from `left` to `right`, lowered by anything from `least` to `most`.
type Patch { left: F64, right: F64, least: F64, most: F64 }

// Each round measures from the middle of every patch, and halves those that are still big enough
// to hold a nearer point.
pub fn distance(polygon: [Point], growth: Growth, years: Int, curve: Curve) -> F64 {
  spread = float(growth.out) * F64(years)
  rise = max(float(growth.up) * F64(years) - spread, 0.0)
  var patches: List<Patch> = [Patch { left: 0.0, right: curve.width, least: 0.0, most: rise }]
  var best = F64.infinity()
  while not patches.is_empty() and best > spread + precision {
    var halves = List<Patch>()
    for patch in patches {
      (x, drop) = ((patch.left + patch.right) / 2.0, (patch.least + patch.most) / 2.0)
      found = distance_from(polygon, x, curve.height_at(x) - drop)
      best = min(best, found)
      here = curve.length_to(x)
      along = max(here - curve.length_to(patch.left), curve.length_to(patch.right) - here)
      down = patch.most - drop
      if found - along - down >= best - precision { continue }
      if along > down {
        halves.extend([Patch { ..patch, right: x }, Patch { ..patch, left: x }])
      } else {
        halves.extend([Patch { ..patch, most: drop }, Patch { ..patch, least: drop }])
      }
    }

    patches = halves
  }

  max(best - spread, 0.0)
}
