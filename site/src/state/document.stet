// The survey that's open, which is saved in the browser, and all that's worked out from it.
import locale
import storage
import ../rules/clearance { Corridor }
import ../rules/example
import ../rules/span { Misfit }
import ../rules/survey { CalendarYear, Survey }
import ../rules/work_order { Job }

type Fit = fitted(Corridor) | misfit(Misfit)

var first_survey = example.surveyed_in(this_year())
live store = storage.slot("survey", @first_survey)

pub live current = @store.value

live fit = fit_of(@current)
pub live corridor: Corridor? = if @fit is :fitted(found) { found } else { none }
pub live misfit: Misfit? = if @fit is :misfit(why) { why } else { none }

// Without a wire, nothing can be said of any tree.
pub live jobs: List<Job> = match @fit {
  :fitted(found) => work_order.jobs(@current.trees, found, @current.visit)
  :misfit(_) => []
}

fn fit_of(survey: Survey) -> Fit {
  :fitted(survey.corridor() catch why { return :misfit(why) })
}

// A device whose clock is unset still gets a year, which the planner can correct.
fn this_year() -> CalendarYear {
  today = locale.local_date(Clock.now()) else return 2027
  CalendarYear.of(today.year) else 2027
}
