// Crowns to start from. Their sizes and rates are only examples, for the planner to correct.
import ./meters { Meters }
import ./tree { Corner, Outline, Rate }

pub type Shape = round | broad | column | cone

pub table Species | label: Str | shape: Shape | width: Meters | base: Meters | up: Rate
    | out: Rate {
  oak      | "Oak"      | :broad  | 7.5 | 2.4 | 0.35 | 0.15
  maple    | "Maple"    | :round  | 5.5 | 2.2 | 0.5  | 0.15
  poplar   | "Poplar"   | :column | 2.8 | 1.4 | 0.9  | 0.1
  spruce   | "Spruce"   | :cone   | 4.2 | 1.1 | 0.4  | 0.06
  hawthorn | "Hawthorn" | :round  | 4   | 1.3 | 0.15 | 0.08
}

// Each corner is in percent of the crown's width and depth, from its bottom left.
const broad_crown: List<(Int, Int)> = [
  (50, 6), (72, 0), (92, 10), (100, 34), (91, 54), (86, 76), (68, 86), (55, 100),
  (36, 96), (26, 80), (10, 70), (0, 42), (6, 14), (26, 1),
]

const round_crown: List<(Int, Int)> = [
  (48, 0), (76, 4), (96, 24), (100, 50), (88, 70), (79, 90), (54, 100), (30, 94),
  (17, 76), (2, 58), (0, 32), (18, 8),
]

const column_crown: List<(Int, Int)> = [
  (50, 0), (86, 10), (100, 32), (92, 56), (76, 82), (52, 100), (26, 85), (8, 60), (0, 34), (14, 10),
]

const cone_crown: List<(Int, Int)> = [
  (50, 3), (100, 0), (73, 31), (86, 31), (62, 64), (72, 63), (50, 100), (28, 63),
  (38, 64), (14, 31), (27, 31), (0, 0),
]

fn Shape.corners(self) -> List<(Int, Int)> {
  match self {
    :round => round_crown
    :broad => broad_crown
    :column => column_crown
    :cone => cone_crown
  }
}

pub fn Species.growth(self) -> tree.Growth { tree.Growth { up: @up, out: @out } }

pub fn Species.outline(self, middle: Meters, top: Meters) -> Outline {
  left = middle - @width.div(2, :down)
  @shape.corners().map(((across, up)) => Corner {
    along: left + (@width * across).div(100, :half_up),
    height: @base + ((top - @base) * up).div(100, :half_up),
  })
}
