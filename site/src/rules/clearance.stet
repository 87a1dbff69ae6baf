// How near a tree is to the wire, and when it first comes too near.
import ./geometry { Gap }
import ./meters { Meters }
import ./span { Figures, Hanging, Limit, Span, lowest, measured_position }
import ./sweep { Sweep }
import ./tree { Crown, Tree, Year }
import ./wire { Wire }

// The last year that's forecast. Year 0 is the survey's.
pub const horizon = 50

// The span, with its wire in every entered condition, and the utility's limit.
//
// `outer_sweeps` has everywhere that the wire goes down or out to. That's each wind's sweeps, and
// the lowest wire, which is a sweep of no angle if it hangs still.
pub data Corridor { span: Span, hangings: List<Hanging>, limit: Limit, outer_sweeps: List<Sweep> }
  where hangings.size >= 1

// A clearance, and the position of the condition that gave it. That's none for a crown that's
// nearer to the wire between conditions than in any of them.
pub data Reading { clearance: Meters, worst: Size? }

// `last` is the reading in the year that the tree intrudes, or at the horizon if it never does.
pub data Forecast { at_survey: Reading, first_year: Year?, last: Reading }

pub fn Corridor.new(span: Span, figures: Figures) -> Corridor {
  claim if succeeds {
    winds = result.hangings.flat_map(hanging => hanging.sweeps)
    under = result.hangings[lowest(result.hangings)]
    identical(
      result.outer_sweeps,
      if under.condition.swing > 0 { winds } else { winds + [Sweep(under.wire, 0)] },
    )
  }

  hangings = span.hangings(figures)
  var outer_sweeps = hangings.flat_map(hanging => hanging.sweeps)
  bottom = hangings[lowest(hangings)]
  if bottom.sweeps.is_empty() { outer_sweeps.push(Sweep(bottom.wire, 0)) }
  Corridor { span, hangings, limit: figures.limit, outer_sweeps }
}

pub fn Corridor.measured_wire(self) -> Wire { @hangings[measured_position].wire }

// The shortest way from a crown to one condition's wire, or to anywhere in its sweeps.
pub fn gap(crown: Crown, hanging: Hanging) -> Gap {
  claim if hanging.condition.swing == 0 { identical(result, crown.gap_to(hanging.path)) }
  claim every sweep in hanging.sweeps {
    not (result.length > crown.padded(sweep.gap_from(crown)).length)
  }

  // The harm: wind never makes a tree look farther from the wire.
  claim not (result.length > crown.gap_to(hanging.path).length)

  var shortest = crown.gap_to(hanging.path)
  for sweep in hanging.sweeps {
    shortest = geometry.shorter(shortest, crown.padded(sweep.gap_from(crown)))
  }

  shortest
}

// The harm: a wire that the cold has tightened hides how far its wind blows the measured one.
pub proof fn tight_wire_hides_no_swing(span: Span, figures: Figures, crown: Crown) {
  claim if span.hangings(figures) returns hangings {
    measured = hangings[0].wire
    every hanging in hangings {
      blown = crown.padded(Sweep(measured, hanging.condition.swing).gap_from(crown))
      if hanging.condition.swing > 0 and hanging.wire.sag() < measured.sag() {
        not (gap(crown, hanging).length > blown.length)
      }
    }
  }
}

pub fn distance(crown: Crown, hanging: Hanging) -> Meters {
  meters.rounded_down(gap(crown, hanging).length)
}

// The distance to a still wire that's level with the crown.
pub fn distance_across(crown: Crown) -> Meters {
  meters.rounded_down(max(crown.aside - crown.padding, 0.0))
}

// On its way from one condition to another, the wire hangs everywhere in between, and so may come
// level with a crown. This only asks about one corner, since a crown that's partly between two
// wires is level with one of them anyway.
pub fn Corridor.comes_level_with(self, crown: Crown) -> Bool {
  corner = crown.pieces.first()?.first() else return false
  0.0 <= corner.x <= meters.exact(@span.length)
    and @hangings.any(it => it.wire.height_at(corner.x) >= corner.y)
    and @hangings.any(it => it.wire.height_at(corner.x) <= corner.y)
}

// The worst condition is found for each tree. It's usually the one with the most sag, but a limb
// above the wire is nearest in the one with the least.
pub fn Corridor.reading(self, crown: Crown) -> Reading {
  claim every hanging in @hangings { result.clearance <= distance(crown, hanging) }
  claim if @comes_level_with(crown) { result.clearance <= distance_across(crown) }
  claim match result.worst {
    some(i) => i < @hangings.size and result.clearance == distance(crown, @hangings[i])
    none => result.clearance == distance_across(crown) and is_between(self, crown)
  }

  var reading = Reading { clearance: distance(crown, @hangings[0]), worst: 0 }
  for i in 1..@hangings.size {
    clearance = distance(crown, @hangings[i])
    if clearance < reading.clearance { reading = Reading { clearance, worst: i } }
  }

  if reading.clearance > distance_across(crown) and @comes_level_with(crown) {
    return Reading { clearance: distance_across(crown), worst: none }
  }

  reading
}

pub spec fn is_between(corridor: Corridor, crown: Crown) -> Bool {
  corridor.comes_level_with(crown)
    and every hanging in corridor.hangings { distance(crown, hanging) > distance_across(crown) }
}

pub fn Corridor.reading_in(self, tree: Tree, year: Year) -> Reading {
  @reading(tree.crown_in(@span, year))
}

// A tree that's exactly at the limit isn't inside it.
pub fn Corridor.is_inside(self, reading: Reading) -> Bool { reading.clearance < @limit }

// What it means to intrude, without reference to how the worst condition is found.
pub spec fn is_too_near(corridor: Corridor, crown: Crown) -> Bool {
  (corridor.comes_level_with(crown) and distance_across(crown) < corridor.limit)
    or any hanging in corridor.hangings { distance(crown, hanging) < corridor.limit }
}

pub spec fn intrudes(corridor: Corridor, tree: Tree, year: Year) -> Bool {
  is_too_near(corridor, tree.crown_in(corridor.span, year))
}

pub spec fn is_first_year(corridor: Corridor, tree: Tree, first: Year?) -> Bool {
  match first {
    some(year) => intrudes(corridor, tree, year)
      and every earlier in 0..year { not intrudes(corridor, tree, earlier) }
    none => every year in 0..=50 { not intrudes(corridor, tree, year) }
  }
}

spec fn is_least(reading: Reading, corridor: Corridor, crown: Crown) -> Bool {
  i = reading.worst
    else return is_between(corridor, crown) and reading.clearance == distance_across(crown)
  not is_between(corridor, crown)
    and i < corridor.hangings.size
    and reading.clearance == distance(crown, corridor.hangings[i])
    and every hanging in corridor.hangings { reading.clearance <= distance(crown, hanging) }
}

pub fn Corridor.forecast(self, tree: Tree) -> Forecast {
  claim is_first_year(self, tree, result.first_year)
  claim result.at_survey == @reading_in(tree, 0)
  claim is_least(result.at_survey, self, tree.crown_in(@span, 0))
  claim result.last == @reading_in(tree, result.first_year else horizon)

  at_survey = @reading_in(tree, 0)
  for year in 0..=horizon {
    reading = @reading_in(tree, year)
    if @is_inside(reading) {
      return Forecast { at_survey, first_year: year, last: reading }
    }
  }

  Forecast { at_survey, first_year: none, last: @reading_in(tree, horizon) }
}
