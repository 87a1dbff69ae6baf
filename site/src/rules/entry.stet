// One tree's entry in the work order. The list and the CSV both show these, so they can't disagree.
import fields
import ./clearance { Corridor, distance, distance_across, is_between }
import ./cut { Cut }
import ./dates { Dates }
import ./meters { Meters }
import ./note { Note }
import ./tree { Side }
import ./wording { Instruction }
import ./work_order { Action, Job }

// A tree that's at 0 has no `side`. `clearance` is the one at the survey, and `condition` names one
// that gives it, if any does.
pub data Entry {
  key id: Int,
  title: Text,
  aside: Meters,
  side: Side?,
  action: Action,
  first_year: Text,
  calendar_year: Text,
  clearance: Meters,
  condition: Text,
  order: Text,
  remark: Text,
  notes: List<Note>,
}

// This lets a table have entries as its rows.
pub Entry is fields.Fields

spec fn tells_of_the_survey(entry: Entry, job: Job, corridor: Corridor) -> Bool {
  crown = job.tree.crown_in(corridor.span, 0)
  if is_between(corridor, crown) {
    return entry.clearance == distance_across(crown) and entry.condition == "Between conditions"
  }

  (every hanging in corridor.hangings { entry.clearance <= distance(crown, hanging) })
    and any hanging in corridor.hangings {
      hanging.condition.name == entry.condition and distance(crown, hanging) == entry.clearance
    }
}

pub fn Entry.new(job: Job, cut: Cut, corridor: Corridor, dates: Dates) -> Entry {
  // work_order.jobs claims that each of its jobs meets this condition.
  claim if job.forecast == corridor.forecast(job.tree) {
    tells_of_the_survey(result, job, corridor)
  }

  claim result.action == job.action

  // The harm: nothing beside a referral reads as an order to cut.
  claim if job.action == :refer { result.order == "Keep crews off" }

  claim if job.action == :trim and cut is :side(side) {
    result.order == "Side cut, {side.line} m from the line"
  }

  claim if job.action == :hold {
    result.order == "Do not cut" and result.remark == job.tree.hold.label
  }

  // Whatever its action, a tree has a note about the next span exactly when some of its crown is
  // past a pole.
  claim (every note in result.notes { note == :over_the_wire })
    == every corner in job.tree.outline { 0 <= corner.along <= corridor.span.length }

  // The harm: a tree stands in line with the wire and reaches above it, and nobody is told.
  spec measured = corridor.hangings[0].wire
  spec is_unreferred_in_line = job.tree.aside == 0 and job.action != :refer
  claim every corner in job.tree.polygon(corridor.span) {
    is_over = 0.0 <= corner.x <= measured.right.x and corner.y > measured.height_at(corner.x)
    if is_unreferred_in_line and is_over {
      any note in result.notes { note.brief == "Over the wire: check the trunk" }
    }
  }

  claim not result.notes.has(:over_the_wire) or is_unreferred_in_line

  at_survey = job.forecast.at_survey
  Instruction { order, remark } = wording.instruction(job, cut, dates)
  Entry {
    id: job.tree.id,
    title: wording.title(job.tree),
    aside: job.tree.aside,
    side: if job.tree.aside == 0 { none } else { job.tree.side },
    action: job.action,
    first_year: wording.first_year(job.forecast, dates),
    calendar_year: wording.calendar_year(job.forecast, dates),
    clearance: at_survey.clearance,
    condition: match at_survey.worst {
      some(i) => corridor.hangings[i].condition.name
      none => "Between conditions"
    },
    order,
    remark,
    notes: note.for_job(job, corridor),
  }
}

// The harm: a crew is given a cut for a tree on hold. Its order is to stay away, and nothing in its
// entry tells what the cut would have been.
pub proof fn hold_gives_no_cut(job: Job, cut: Cut, other: Cut, corridor: Corridor, dates: Dates) {
  require job.tree.hold != :no
  claim if Entry(job, cut, corridor, dates) returns entry {
    entry.order == "Do not cut" or entry.order == "Keep crews off"
  }

  claim if Entry(job, cut, corridor, dates) returns entry {
    if Entry(job, other, corridor, dates) returns twin { entry == twin }
  }
}
