import ./cut
import ./helpers { corridor_of, fresh, hedge, level_span }
import ./plain_search
import ./plain_wire
import ./sites { Scene, Shrub, Site }
import ./span { Celsius, ExtraSag }
import ./tree { Corner, Hold }

fn summary(trees: [Tree], visit: Visit) -> List<(Int, Int?, Action)> {
  jobs(trees, corridor_of(level_span), visit, fresh)
    .map(it => (it.tree.id, it.forecast.first_year, it.action))
}

// The lowest wire is 10 m up, so a hedge intrudes once it's over 7 m.
test "the work is ordered by year, with referrals first" {
  trees = [
    hedge(1, 3, 0), hedge(2, 5, 0.45), hedge(3, 7.5, 0), hedge(4, 6, 0.3), hedge(5, 6.9, 0.2),
  ]
  expect summary(trees, 4)
    == [(3, 0, :refer), (5, 1, :trim), (4, 4, :trim), (2, 5, :leave), (1, none, :leave)]
}

test "within a year, the tree that will be deeper inside comes first" {
  // The slow one is nearer at first, but the fast one overtakes it.
  (slow, fast) = (hedge(1, 6.81, 0.1), hedge(2, 6, 0.9))
  expect summary([slow, fast], 3) == [(2, 2, :trim), (1, 2, :trim)]
}

test "a tree that's inside is referred, however slowly it grows and whenever the visit is" {
  expect summary([hedge(1, 7.01, 0)], each(1, 10)) == [(1, 0, :refer)]
  expect summary([hedge(1, 20, 0)], each(1, 10)) == [(1, 0, :refer)]
}

test "identical trees are each listed, and no trees make no work" {
  expect summary([hedge(1, 6, 1), hedge(2, 6, 1)], 2) == [(1, 2, :trim), (2, 2, :trim)]
  expect summary([], 2).is_empty()
}

test "a survey's age refers more of the trees, and changes nothing else" {
  // These are inside in years 0, 1, 4, 5 and 50, and never.
  trees = [
    hedge(1, 7.5, 0), hedge(2, 6.9, 0.2), hedge(3, 6, 0.3), hedge(4, 5, 0.45), hedge(5, 6.51, 0.01),
    hedge(6, 3, 0),
  ]
  (this_year, referred) =
    each((1990, 1), (2030, 1), (2031, 2), (2033, 2), (2034, 3), (2035, 4), (2079, 4), (2200, 5))
  corridor = corridor_of(level_span)
  at_first = jobs(trees, corridor, 4, fresh)
  for i, job in jobs(trees, corridor, 4, Dates { ..fresh, this_year }) {
    expect job == if i < referred { Job { ..at_first[i], action: :refer } } else { at_first[i] }
  }
}

fn held(tree: Tree) -> Tree { Tree { ..tree, hold: :nesting_birds } }

test "trees on hold come last, in the usual order, unless they're already inside" {
  trees = [
    held(hedge(1, 3, 0)), held(hedge(2, 6.81, 0.1)), held(hedge(3, 6, 0.9)), hedge(4, 3, 0),
    hedge(5, 7.2, 0), held(hedge(6, 7.5, 0)), hedge(7, 6, 0.3),
  ]
  expect summary(trees, 4) == [
    (6, 0, :refer), (5, 0, :refer), (7, 4, :trim), (4, none, :leave),
    (3, 2, :hold), (2, 2, :hold), (1, none, :hold),
  ]
}

test "on any span, a hold changes no forecast, no cut line and no referral" (
  scene: Scene,
  hold: Hold,
  visit: Visit,
) {
  set_time_limit(120s)
  (corridor, free) = (scene.corridor(), scene.tree())
  tree = Tree { ..free, hold }
  before = jobs([free], corridor, visit, fresh)[0]
  after = jobs([tree], corridor, visit, fresh)[0]
  expect after.forecast == before.forecast
  expect after.action == if hold == :no or before.action == :refer { before.action } else { :hold }
  expect cut.for_tree(tree, corridor, visit) == cut.for_tree(free, corridor, visit)
}

type Percent = Int where 0 <= it <= 100

test "on any span, a crown that the wire passes through is referred" (
  drawn: Site,
  weather: (Celsius, ExtraSag),
  shrub: Shrub,
  along: Percent,
  share: Percent,
  picks: (u8, u8),
) {
  set_time_limit(120s)
  site = Site { ..drawn, weathers: [weather] + drawn.weathers[..min(drawn.weathers.size, 2)] }
  (span, curves) = (site.span(), plain_wire.curves(site.span(), site.figures()))

  // One corner goes part of the way from one wire to the next. Most crowns are shrunk, so that they
  // fit between the two.
  (i, x) = (Int(picks.0) % curves.size, plain_wire.float(site.length) * F64(along) / 100.0)
  (from, to) = (curves[i].height_at(x), curves[(i + 1) % curves.size].height_at(x))
  height = from + (to - from) * F64(share) / 100.0 - plain_wire.ground(span, x)
  anchor = shrub.offsets[Int(picks.1) % shrub.corners]
  outline = shrub.offsets[..shrub.corners].map(((across, up)) => Corner {
    along: meters.nearest(x) + (across - anchor.0).div(shrub.divisor, :down),
    height: (meters.nearest(height) + (up - anchor.1).div(shrub.divisor, :down)).clamp(0, 80),
  })

  tree = Tree { ..hedge(1, 5, 0), outline }
  if plain_search.corners(tree, span).any(it => plain_wire.passes_through(curves, it.x, it.y)) {
    job = jobs([tree], site.corridor(), 1, fresh)[0]
    expect job.action == :refer and job.forecast.at_survey.clearance == 0
  }
}
