// The work list: what's to be done about each tree, most urgent first.
import ./clearance { Corridor, Forecast, intrudes, is_first_year }
import ./dates { Dates }
import ./meters { Meters }
import ./tree { Hold, Tree }

// How many years away the next visit is.
pub type Visit = Int where 1 <= it <= 10, "must be from 1 to 10 years"

pub table Action | label: Str {
  refer          | "Refer to utility"
  trim           | "Trim now"
  leave          | "Can wait"
  hold           | "On hold"
}

// A tree on hold is never a crew's job, though it may still be the utility's.
pub data Job { tree: Tree, forecast: Forecast, action: Action }
  where action == :refer or (action == :hold) == tree.is_on_hold()

// Whether the pictures shade some of the tree as having to come off, for a crew or the utility.
pub fn Job.has_offcut(self) -> Bool { @action != :leave and not @tree.is_on_hold() }

// A tree that's inside in the year of the visit got there before the crew came back. One that's
// already inside is referred even if it's on hold, since the utility has to hear of it either way.
fn action_for(tree: Tree, forecast: Forecast, visit: Visit, dates: Dates) -> Action {
  match forecast.first_year {
    some(0) => :refer
    some(year) if dates.survey_year + year <= dates.this_year => :refer
    _ if tree.is_on_hold() => :hold
    some(year) if year <= visit => :trim
    else => :leave
  }
}

// Holds come last. Otherwise sooner comes first, and within a year, the tree that's then nearer the
// wire.
fn urgency(job: Job) -> (Bool, Int, Meters) {
  year = job.forecast.first_year else clearance.horizon + 1
  (job.action == :hold, year, job.forecast.last.clearance)
}

// It was inside the limit at the survey, or is forecast to be in some year up to this one.
spec fn is_inside_by_now(corridor: Corridor, tree: Tree, dates: Dates) -> Bool {
  intrudes(corridor, tree, 0) or any year in 0..=50 {
    dates.survey_year + year <= dates.this_year and intrudes(corridor, tree, year)
  }
}

spec fn is_sound(job: Job, corridor: Corridor, visit: Visit, dates: Dates) -> Bool {
  is_referred = is_inside_by_now(corridor, job.tree, dates)
  is_held = job.tree.hold != :no
  is_clear_until_visit = every year in 0..=visit { not intrudes(corridor, job.tree, year) }
  is_first_year(corridor, job.tree, job.forecast.first_year)
    and (job.action == :refer) == is_referred
    and (job.action == :hold) == (is_held and not is_referred)
    and (job.action == :leave) == (is_clear_until_visit and not is_referred and not is_held)
}

spec fn may_precede(first: Job, second: Job) -> Bool {
  if (first.action == :hold) != (second.action == :hold) { return second.action == :hold }
  (a, b) = (first.forecast, second.forecast)
  if a.first_year == b.first_year { return a.last.clearance <= b.last.clearance }
  sooner = a.first_year else return false
  later = b.first_year else return true
  sooner < later
}

fn job_for(tree: Tree, corridor: Corridor, visit: Visit, dates: Dates) -> Job {
  claim result.tree == tree and is_sound(result, corridor, visit, dates)
  claim result.forecast == corridor.forecast(tree)

  forecast = corridor.forecast(tree)
  Job { tree, forecast, action: action_for(tree, forecast, visit, dates) }
}

pub fn jobs(trees: [Tree], corridor: Corridor, visit: Visit, dates: Dates) -> List<Job> {
  // Each tree appears once, with its first year and the action that follows from it.
  claim is_permutation(result.map(job => job.tree), trees)
  claim every job in result { is_sound(job, corridor, visit, dates) }
  claim every job in result { job.forecast == corridor.forecast(job.tree) }
  claim every i in 1..result.size { may_precede(result[i - 1], result[i]) }

  // The harms: a crew is never sent to a tree that was too near the wire in any condition or
  // between two, or that has grown too near by this year, and a referral is never buried below
  // other work.
  claim every job in result {
    every hanging in corridor.hangings {
      job.action == :refer
        or clearance.distance(job.tree.crown_in(corridor.span, 0), hanging) >= corridor.limit
    }
  }

  claim every job in result {
    crown = job.tree.crown_in(corridor.span, 0)
    if corridor.comes_level_with(crown) and job.action != :refer {
      job.tree.aside > 0 and clearance.distance_across(crown) >= corridor.limit
    }
  }

  spec age = dates.this_year - dates.survey_year
  claim every job in result {
    if 0 <= age <= 50 and intrudes(corridor, job.tree, age) { job.action == :refer }
  }

  claim every i in 1..result.size { result[i].action != :refer or result[i - 1].action == :refer }

  // Nor is a tree that needs trimming buried below one that can wait, or is on hold.
  claim every i in 1..result.size {
    result[i].action != :trim or result[i - 1].action is :refer | :trim
  }

  trees.map(tree => job_for(tree, corridor, visit, dates)).sorted_by(urgency)
}

// The harm: a hold makes a tree look any farther from the wire, or any later to reach it.
pub proof fn hold_changes_no_forecast(tree: Tree, hold: Hold, corridor: Corridor) {
  claim corridor.forecast(Tree { ..tree, hold }) == corridor.forecast(tree)
}
