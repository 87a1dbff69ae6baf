// How findings are put into words, so that the picture, the list and the exports agree.
import ./clearance { Forecast }
import ./cut { Cut, LevelCut, Removal }
import ./dates { Dates }
import ./span { Misfit }
import ./tree { Tree }
import ./work_order { Action, Job, Visit }

pub fn tag(tree: Tree) -> Text { "T{tree.id}" }

pub fn title(tree: Tree) -> Text { "{tag(tree)} {tree.name}".trim() }

pub fn first_year(forecast: Forecast, dates: Dates) -> Text {
  match forecast.first_year {
    some(0) if dates.is_old() => "At survey"
    some(0) => "Now"
    some(year) => "Year {year}"
    none => "Not in {clearance.horizon} years"
  }
}

pub fn calendar_year(forecast: Forecast, dates: Dates) -> Text {
  forecast.first_year.map(year => "{dates.survey_year + year}") else ""
}

pub fn clearance_heading(dates: Dates) -> Text {
  if dates.is_old() { "Clearance in {dates.survey_year}" } else { "Clearance now" }
}

pub fn old_survey_notice(dates: Dates, visit: Visit) -> Text? {
  if not dates.is_old() { return none }
  due = dates.survey_year + visit
  overdue = if due < dates.this_year { " The visit in {due} is overdue." } else { "" }
  "Surveyed in {dates.survey_year}. Years, clearances and cuts count from then.{overdue}"
}

// What's to be done with the saw.
pub data Instruction { order: Text, remark: Text }

pub fn instruction(job: Job, cut: Cut, dates: Dates) -> Instruction {
  claim if job.action == :refer { result.order == "Keep crews off" }
  claim if job.action == :hold {
    result.order == "Do not cut" and result.remark == job.tree.hold.label
  }

  claim if job.action == :trim and cut is :side(side) {
    result.order == "Side cut, {side.line} m from the line"
  }

  match job.action {
    :refer => Instruction { order: "Keep crews off", remark: referral(job, cut, dates) }
    :trim => trimming(cut)
    :leave => Instruction { order: "No cut", remark: "Clear until the visit" }
    :hold => Instruction { order: "Do not cut", remark: job.tree.hold.label }
  }
}

fn trimming(cut: Cut) -> Instruction {
  match cut {
    :side(side) => Instruction {
      order: "Side cut, {side.line} m from the line",
      remark: "Upright, measured level from under the still wire: {side.depth} m off",
    }
    :level(level) => Instruction {
      order: "Cut to {level.height} m",
      remark: "Level, from the ground under its middle: {level.depth} m off, {share(level)} of the crown",
    }
    :removal(_, why) => Instruction { order: "Consider removal", remark: removal(why) }
  }
}

fn share(level: LevelCut) -> Text {
  if level.percent == 0 { "under 1%" } else { "{level.percent}%" }
}

table removal(why: Removal) -> Str {
  :all_above_its_line       => "The whole crown is above its line"
  :level_cut_leaves_nothing => "A level cut would leave no crown"
}

fn referral(job: Job, cut: Cut, dates: Dates) -> Text {
  if job.tree.is_on_hold() { return held_referral(job, dates) }
  if job.forecast.first_year != 0 { return measure_again(job.forecast, dates) }
  match cut {
    :side(side) => "Side cut line at {side.line} m, for the utility"
    :level(level) | :removal(level, _) => "Cut line at {level.height} m, for the utility"
  }
}

fn measure_again(forecast: Forecast, dates: Dates) -> Text {
  "Forecast inside the limit by {calendar_year(forecast, dates)}. Measure again"
}

// This gives no cut line, since a crew reads the same list as the utility.
fn held_referral(job: Job, dates: Dates) -> Text {
  hold = "On hold: {job.tree.hold.label}. Do not cut"
  if job.forecast.first_year == 0 { hold } else { "{hold}. {measure_again(job.forecast, dates)}" }
}

pub fn tally(jobs: [Job], action: Action) -> Text? {
  count = jobs.count(job => job.action == action)
  match action {
    :refer => "{count} to refer"
    :trim => "{count} to trim"
    :leave => "{count} can wait"
    :hold if count == 0 => none
    :hold => "{count} on hold"
  }
}

pub table misfit(why: Misfit) -> Str {
  :off_the_span   => "The measured point has to be between the poles, and not right beside either."
  :above_the_ends => "The measured point is above the straight line between the wire's ends."
  :too_slack      => "A wire through the measured point would sag by over a quarter of the span."
}
