// The span that a first visit shows. Its figures are made up, and are no utility's.
import ./meters { Meters }
import ./span { Condition, Figures, Span }
import ./species { Species }
import ./survey { CalendarYear, Survey }

const mill_lane = Span {
  length: 56,
  slope: 2,
  height_a: 12.4,
  height_b: 12,
  measured_along: 28,
  measured_height: 11.3,
  measured_celsius: 8,
}

// What a new span starts as, until its own measurements are entered.
pub const plain_span = Span {
  length: 50,
  slope: 0,
  height_a: 12,
  height_b: 12,
  measured_along: 25,
  measured_height: 11,
  measured_celsius: 15,
}

const figures = Figures {
  expansion: 19.3,
  limit: 2.5,
  conditions: [
    Condition { name: "Hot afternoon, full load", celsius: 90 },
    Condition { name: "Ice storm", celsius: 0, extra_sag: 0.6 },
    Condition { name: "Winter night", celsius: -15 },
  ],
}

// Each tree's species, its distance from pole A, and its height.
const trees: List<(Species, Meters, Meters)> = [
  (:spruce, 5, 6.9),
  (:maple, 13.5, 7.4),
  (:oak, 23.5, 8.5),
  (:poplar, 34, 6.9),
  (:hawthorn, 41, 4.2),
  (:oak, 50, 7.6),
]

pub fn surveyed_in(year: CalendarYear) -> Survey {
  var example = Survey("Example: Mill Lane, poles 14 to 15", year, mill_lane, figures, 4)
  for (species, middle, top) in trees {
    _ = example.add_tree(species.label, species.outline(middle, top), species.growth())
  }

  example
}
