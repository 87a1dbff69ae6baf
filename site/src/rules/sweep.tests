import ./clearance
import ./meters
import ./plain_search
import ./plain_wind { Grown }
import ./plain_wire
import ./sites { Scene, Site }
import ./span { Celsius }
import ./tree { Year }

// The search may miss the very nearest place, so it's also shown the one that the page found, and
// measures for itself there. Paths stray by half a millimeter, and the searches by a tenth.
test "in wind, clearance matches a plain search" (scene: Scene, late: Year) {
  set_time_limit(240s)
  (corridor, tree, year) = (scene.corridor(), scene.tree(), each(late % 3, late))
  (crown, curves) =
    (tree.crown_in(corridor.span, year), plain_wire.curves(corridor.span, scene.figures()))
  polygon = plain_search.corners(tree, corridor.span)
  grown = Grown { polygon, aside: plain_wire.float(tree.aside), growth: tree.growth, years: year }
  var least = F64.infinity()
  for i, own in curves {
    swing = if i == 0 { 0 } else { scene.swings[i - 1] }
    gap = clearance.gap(crown, corridor.hangings[i])
    var searched = F64.infinity()
    for curve in plain_wind.blown(own, curves[0], swing) {
      searched = min(searched, plain_wind.distance(grown, curve, swing))
      searched = min(searched, plain_wind.distance_near(grown, curve, swing, gap.to))
    }

    expect searched - 0.001 <= gap.length <= searched + 0.0006
    least = min(least, searched)
  }

  if polygon.any(it => plain_wire.passes_through(curves, it.x, it.y)) {
    least = min(least, plain_wire.float(max(tree.aside - tree.growth.out * year, 0)))
  }

  expect least - 0.011 <= meters.exact(corridor.reading(crown).clearance) <= least + 0.0006
}

// The scene with no condition but its gale, which has no extra sag.
fn in_gale(scene: Scene, measured_at: Celsius, celsius: Celsius) -> Scene {
  Scene {
    ..scene,
    site: Site { ..scene.site, celsius: measured_at, weathers: [] },
    gale: (celsius, 0),
  }
}

test "a cold wind gives no more clearance than the same wind on the wire as measured" (
  scene: Scene,
  year: Year,
) {
  set_time_limit(120s)
  (low, high) = (min(scene.site.celsius, scene.gale.0), max(scene.site.celsius, scene.gale.0))
  (cold, mild) = (in_gale(scene, high, low), in_gale(scene, high, high))
  tree = mild.tree()
  for age in [0, year] {
    expect cold.corridor().reading_in(tree, age).clearance
      <= mild.corridor().reading_in(tree, age).clearance
  }
}
