// A span and trees that are simple enough to work out by hand.
import ./clearance { Corridor }
import ./dates { Dates }
import ./span { Along, Condition, Figures, Span }
import ./tree { Aside, Corner, CrownHeight, Growth, Outline, Rate, Tree }

// The middle of this wire is 11 m up as measured, 10 m when it's iced, and 11.32 m when it's cold.
pub const level_span = Span {
  length: 60,
  slope: 0,
  height_a: 12,
  height_b: 12,
  measured_along: 30,
  measured_height: 11,
  measured_celsius: 10,
}

pub const figures = Figures {
  expansion: 20,
  limit: 3,
  conditions: [
    Condition { name: "Iced", celsius: 10, extra_sag: 1 },
    Condition { name: "Cold", celsius: -10 },
  ],
}

pub const fresh = Dates { survey_year: 2030, this_year: 2030 }

pub fn corridor_of(span: Span) -> Corridor { Corridor(span, figures) }

pub fn box(left: Along, right: Along, base: CrownHeight, top: CrownHeight) -> List<Corner> {
  [
    Corner { along: left, height: base },
    Corner { along: right, height: base },
    Corner { along: right, height: top },
    Corner { along: left, height: top },
  ]
}

// A flat-topped tree under the middle of the span.
pub fn hedge(id: Int, top: CrownHeight, up: Rate) -> Tree {
  Tree { id, name: "Hedge {id}", outline: box(28, 32, 1, top), growth: Growth { up, out: 0 } }
}

// A tree that only grows up.
pub fn upright(outline: Outline, up: Rate) -> Tree {
  Tree { id: 1, name: "", outline, growth: Growth { up, out: 0 } }
}

// A tree that's taller than the wire, on the left of the middle of the span.
pub fn tall(aside: Aside) -> Tree {
  Tree { id: 1, name: "", outline: box(26, 34, 3, 16), growth: Growth { up: 0.5, out: 0.3 }, aside }
}

// A crown that curls round pole A, with one tip above the middle of the wire and one below. The
// upper tip is 3.67 m from the cold wire. The lower one is 5 m from the iced wire, and growing.
pub fn pincer() -> Tree {
  corners: List<(Along, CrownHeight)> = [(30, 5), (-10, 1), (-10, 20), (30, 15), (-8, 18), (-8, 2)]
  Tree { ..hedge(1, 5, 0.5), outline: corners.map(((along, height)) => Corner { along, height }) }
}
