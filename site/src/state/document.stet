// The survey that's open, which is saved in the browser, and all that's worked out from it.
import locale
import storage
import extra/undo
import ../rules/clearance { Corridor }
import ../rules/cut { Cut }
import ../rules/dates { Dates }
import ../rules/entry { Entry }
import ../rules/example
import ../rules/note { Note }
import ../rules/span { Misfit }
import ../rules/survey { CalendarYear, Survey }
import ../rules/tree { Tree }
import ../rules/work_order { Job }

type Fit = fitted(Corridor) | misfit(Misfit)

pub data Finding { key id: Int, job: Job, cut: Cut }

var clock_year = this_year()
var first_survey = example.surveyed_in(this_year())
live store = storage.slot("survey", @first_survey, on.outside_change: forget_history())
var history = undo.History<Survey>.new(max_steps: 200)

// The survey as it would be if the drag that's under way ended now.
var draft: Survey? = none

pub live saved = @store.value
pub live current = @draft else @saved
pub live is_unreadable = @store.is_unreadable
pub live can_undo = @history.can_undo()
pub live can_redo = @history.can_redo()
pub live dates = Dates { survey_year: @current.year, this_year: @clock_year }

live fit = fit_of(@current)
pub live corridor: Corridor? = if @fit is :fitted(found) { found } else { none }
pub live misfit: Misfit? = if @fit is :misfit(why) { why } else { none }

// Without a wire, nothing can be said of any tree.
pub live jobs: List<Job> = match @fit {
  :fitted(found) => work_order.jobs(@current.trees, found, @current.visit, @dates)
  :misfit(_) => []
}

pub live findings: List<Finding> = match @fit {
  :fitted(found) => @jobs.map(job => {
    Finding { id: job.tree.id, job, cut: cut.for_tree(job.tree, found, @current.visit) }
  })
  :misfit(_) => []
}

// The work order, which the list, the printout and the CSV all show.
pub live entries: List<Entry> = match @fit {
  :fitted(found) => @findings.map(finding => Entry(finding.job, finding.cut, found, @dates))
  :misfit(_) => []
}

// Makes a change, saves it, and lets it be undone as one step.
pub fn change(make_change: fn(edit Survey)) {
  catch_up()
  drop_draft()
  var changed = copy @store.value
  @history.change(edit changed, make_change)
  if changed != @store.value { @store.set(changed) }
}

pub fn step_back() {
  catch_up()
  drop_draft()
  var earlier = copy @store.value
  if @history.undo(edit earlier) { @store.set(earlier) }
}

pub fn step_forward() {
  catch_up()
  drop_draft()
  var later = copy @store.value
  if @history.redo(edit later) { @store.set(later) }
}

// Shows a change to the saved survey, in place of any earlier draft.
pub fn preview(make_change: fn(edit Survey)) {
  var changed = copy @store.value
  make_change(edit changed)
  @draft = changed
}

pub fn keep_draft() {
  catch_up()
  kept = @draft.take() else return
  change(survey => survey = kept)
}

pub fn drop_draft() { @draft = none }

// A tab that was frozen hasn't heard what others saved, and would write its old copy over that.
fn catch_up() { @store.read_again() }

task catch_up_on_return {
  loop {
    await Window.wait_for(["visibilitychange"])
    catch_up()
    @clock_year = this_year()
  }
}

// The page may be left open into a new year, which begins on the minute in every time zone.
task follow_clock {
  loop {
    await sleep(1m - Duration.from_ms(Clock.now().ms().floor_mod(60_000)))
    @clock_year = this_year()
  }
}

// After another tab's change, an undo or an older draft would erase its work.
fn forget_history() {
  drop_draft()
  @history.clear()
}

pub fn finding_for(id: Int) -> Finding? { @findings.first_where(finding => finding.id == id) }

// With no wire there are no entries, but a crown can still be past a pole.
pub fn notes_for(tree: Tree) -> List<Note> {
  @entries.first_where(entry => entry.id == tree.id)?.notes
    else note.about_the_next_span(tree, @current.span)
}

fn fit_of(survey: Survey) -> Fit {
  :fitted(survey.corridor() catch why { return :misfit(why) })
}

// A device whose clock is unset still gets a year, which the planner can correct.
pub fn this_year() -> CalendarYear {
  today = locale.local_date(Clock.now()) else return 2027
  CalendarYear.of(today.year) else 2027
}
