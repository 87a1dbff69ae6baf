import ./clearance
import ./meters
import ./plain_search
import ./plain_wind { Grown }
import ./plain_wire
import ./sites { Scene }
import ./tree { Year }

// The search may miss the very nearest place, so it's also shown the one that the page found, and
// measures for itself there. Paths stray by half a millimeter, and the searches by a tenth.
test "in wind, clearance matches a plain search" (scene: Scene, late: Year) {
  set_time_limit(240s)
  (corridor, tree, year) = (scene.corridor(), scene.tree(), each(late % 3, late))
  (crown, curves) =
    (tree.crown_in(corridor.span, year), plain_wire.curves(corridor.span, scene.figures()))
  polygon = plain_search.corners(tree, corridor.span)
  grown = Grown { polygon, aside: plain_wire.float(tree.aside), growth: tree.growth, years: year }
  var least = F64.infinity()
  for i, curve in curves {
    swing = if i == 0 { 0 } else { scene.swings[i - 1] }
    gap = clearance.gap(crown, corridor.hangings[i])
    searched = min(
      plain_wind.distance(grown, curve, swing),
      plain_wind.distance_near(grown, curve, swing, gap.to),
    )
    expect searched - 0.001 <= gap.length <= searched + 0.0006
    least = min(least, searched)
  }

  if polygon.any(it => plain_wire.passes_through(curves, it.x, it.y)) {
    least = min(least, plain_wire.float(max(tree.aside - tree.growth.out * year, 0)))
  }

  expect least - 0.011 <= meters.exact(corridor.reading(crown).clearance) <= least + 0.0006
}
