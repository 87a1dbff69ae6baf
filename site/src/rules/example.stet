// The span that a first visit shows. Its figures are made up, and are no utility's.
import ./meters { Meters }
import ./span { Condition, Figures, Span }
import ./species { Species }
import ./survey { CalendarYear, Survey }
import ./tree { Aside, Side, Tree }

const mill_lane = Span {
  length: 56,
  slope: 2,
  height_a: 12.4,
  height_b: 12,
  measured_along: 28,
  measured_height: 11.3,
  measured_celsius: 8,
}

// What a new span starts as, until its own measurements are entered.
pub const plain_span = Span {
  length: 50,
  slope: 0,
  height_a: 12,
  height_b: 12,
  measured_along: 25,
  measured_height: 11,
  measured_celsius: 15,
}

const figures = Figures {
  expansion: 19.3,
  limit: 2.5,
  conditions: [
    Condition { name: "Hot afternoon, full load", celsius: 90 },
    Condition { name: "Ice storm", celsius: 0, extra_sag: 0.6 },
    Condition { name: "Winter night", celsius: -15 },
    Condition { name: "Gale", celsius: 15, swing: 50 },
  ],
}

// Each tree's species, its distance from pole A, its height, and where it is to the side.
const trees: List<(Species, Meters, Meters, Aside, Side)> = [
  (:spruce, 5, 6.9, 0, :left),
  (:maple, 13.5, 7.4, 0, :left),
  (:oak, 23.5, 8.5, 0, :left),
  (:poplar, 34, 6.9, 0, :left),
  (:hawthorn, 41, 4.2, 1.5, :right),
  (:oak, 49, 13, 3.2, :left),
]

pub fn surveyed_in(year: CalendarYear) -> Survey {
  var example = Survey("Example: Mill Lane, poles 14 to 15", year, mill_lane, figures, 4)
  for (species, middle, top, aside, side) in trees {
    (name, outline, growth) = (species.label, species.outline(middle, top), species.growth())
    id = example.add_tree(name, outline, growth)
    example.update_tree(Tree { id, name, outline, growth, aside, side })
  }

  example
}
