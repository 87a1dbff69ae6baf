// What the page can't measure about a tree, and so asks someone to check.
import ./clearance { Corridor }
import ./outline
import ./span { Span }
import ./tree { Tree }
import ./work_order { Job }

const next_span = "This crown reaches past a pole. Check it against the next span too."

// The work order has the `brief` words, and the tree's panel has the `warning`.
pub table Note    | brief: Str                                 | warning: Str {
  over_the_wire   | "Over the wire: check the trunk"           | "This crown is over the wire. Check its trunk."
  past_pole_a     | "Past pole A: check the next span too"     | next_span
  past_pole_b     | "Past pole B: check the next span too"     | next_span
  past_both_poles | "Past both poles: check the next span too" | next_span
}

// These are in the order that they're shown.
pub fn for_job(job: Job, corridor: Corridor) -> List<Note> {
  about_the_trunk(job, corridor) + about_the_next_span(job.tree, corridor.span)
}

// Only crowns are measured, so the page can't know that the trunk misses the wire.
fn about_the_trunk(job: Job, corridor: Corridor) -> List<Note> {
  if job.tree.aside > 0 or job.action == :refer { return [] }
  if corridor.measured_wire().runs_under(job.tree.polygon(corridor.span)) {
    [:over_the_wire]
  } else {
    []
  }
}

// The next span's wire isn't measured, and may be nearer than this one's. That's so even if no wire
// fits this span.
pub fn about_the_next_span(tree: Tree, span: Span) -> List<Note> {
  claim result.is_empty() == every corner in tree.outline { 0 <= corner.along <= span.length }

  extent = outline.extent(tree.outline)
  match (extent.is_past_pole_a(), extent.is_past_pole_b(span)) {
    (true, true) => [:past_both_poles]
    (true, false) => [:past_pole_a]
    (false, true) => [:past_pole_b]
    (false, false) => []
  }
}
