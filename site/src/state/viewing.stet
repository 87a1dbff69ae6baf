// What the planner is looking at. None of it changes a finding, and none of it is saved.
import ../rules/clearance { Corridor, Reading }
import ../rules/cut { Standing }
import ../rules/geometry { Gap, Point }
import ../rules/span
import ../rules/tree { Crown, Tree, Year }
import ./document

// The last year that the picture can show, which is a little past the latest possible visit.
pub const last_year = 12

// A tree as the picture shows it: `polygon` is its crown as surveyed, and `crown` is that in the
// chosen year.
pub data Figure { key id: Int, tree: Tree, polygon: List<Point>, crown: Crown }

// A tree's shortest way to the wire in the chosen year.
pub data Measure { key id: Int, tree: Tree, gap: Gap, reading: Reading, is_inside: Bool }

pub table Panel | label: Str {
  tree          | "Tree"
  span          | "Span"
  utility       | "Utility figures"
}

var selected_id: Int? = none

// With none chosen, the picture shows the condition in which the wire hangs lowest.
var chosen_condition: Size? = none

pub var panel = Panel.span
pub var year: Year = 0
pub var is_trimmed = false

pub live selected = document.current.trees.first_where(tree => @selected_id == tree.id)

pub live condition: Size = {
  hangings = document.corridor?.hangings else []
  match @chosen_condition {
    some(chosen) if chosen < hangings.size => chosen
    else => if hangings.is_empty() { 0 } else { span.lowest(hangings) }
  }
}

// The farthest from the line come first, so that they hide no nearer one.
pub live figures = document.current.trees.sorted_by(tree => -tree.aside.units).map(tree => {
  Standing { polygon, aside } = standing(tree)
  Figure { id: tree.id, tree, polygon, crown: tree.growth.grow(polygon, @year, aside) }
})

// These are in the worst condition, whichever is shown. A tree that's trimmed away has none.
pub live measures: List<Measure> = match document.corridor {
  some(corridor) =>
    @figures.filter(it => not it.polygon.is_empty()).map(it => measure(it, corridor))
  none => []
}

pub live intruders = document.current.trees.filter(tree => is_inside(tree.id))

fn measure(figure: Figure, corridor: Corridor) -> Measure {
  reading = corridor.reading(figure.crown)
  wire = corridor.hangings[reading.worst else span.lowest(corridor.hangings)]
  gap = clearance.gap(figure.crown, wire)
  Measure {
    id: figure.id,
    tree: figure.tree,
    // Between two wires there's no gap to draw, so the crown's underside is marked.
    gap: if reading.worst is none { Gap.between(gap.from, gap.from) } else { gap },
    reading,
    is_inside: corridor.is_inside(reading),
  }
}

// Trimming leaves a tree that's referred or on hold as it is, since that's not the contractor's to
// cut.
fn standing(tree: Tree) -> Standing {
  whole = Standing { polygon: tree.polygon(document.current.span), aside: tree.aside }
  if not @is_trimmed { return whole }
  finding = document.finding_for(tree.id) else return whole
  if finding.job.action == :trim { finding.cut.applied_to(whole) } else { whole }
}

pub fn is_inside(id: Int) -> Bool { @measures.any(it => it.id == id and it.is_inside) }

pub fn is_selected(id: Int) -> Bool { @selected_id == id }

pub fn select(id: Int?) {
  @selected_id = id
  if id is not none { @panel = :tree }
}

pub fn show_panel(chosen: Panel) { @panel = chosen }

pub fn show_year(chosen: Int) {
  play.stop()
  @year = chosen.clamp(0, last_year)
}

pub fn show_condition(chosen: Size?) {
  play.stop()
  @chosen_condition = chosen
}

pub fn show_trimmed(is_on: Bool) { @is_trimmed = is_on }

pub fn start_over() {
  play.stop()
  (@selected_id, @chosen_condition, @panel, @year, @is_trimmed) = (none, none, :span, 0, false)
}

// Starts on the morning of the survey, lowers the wire, and grows the trees until the next visit.
pub action play() {
  restart if running

  (@year, @chosen_condition) = (0, span.measured_position)
  await sleep(1s)
  @chosen_condition = none
  await sleep(300ms)
  while @year < document.current.visit {
    await sleep(900ms)
    @year += 1
  }
}
