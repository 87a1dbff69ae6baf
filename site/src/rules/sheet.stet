// The work order as a spreadsheet.
import ./dates { Dates }
import ./entry { Entry }
import ./survey { Survey }
import ./wording

data Cell { heading: Text, text: Text }

fn Cell.new(heading: Str, text: Text?) -> Cell { Cell { heading, text: text else "" } }

// With no entry, a row has only what's said of the whole survey.
fn cells(entry: read Entry?, survey: Survey, dates: Dates) -> List<Cell> {
  notice = wording.old_survey_notice(dates, survey.visit)
  usual: List<Cell> = [
    Cell("Span", survey.name),
    Cell("Tree", entry?.title),
    Cell("Action", entry?.action.label),
    Cell("Intrudes", entry?.first_year),
    Cell("Calendar year", entry?.calendar_year),
    Cell("{wording.clearance_heading(dates)} (m)", entry.map(it => "{it.clearance}")),
    Cell("Worst condition", entry?.condition),
    Cell("Cut", entry?.order),
    Cell("Remark", entry.map(remark_and_notes)),
    Cell("Side", entry?.side?.label),
    Cell("To the side (m)", entry.map(it => "{it.aside}")),
  ]

  // An old survey says so in every row, so that no sorting or filtering can lose that.
  if notice is none { usual } else { usual + [Cell("Survey", notice)] }
}

fn remark_and_notes(entry: Entry) -> Text {
  ([entry.remark] + entry.notes.map(note => Text(note.brief))).join(". ")
}

// The headings come first. An old survey has a row even if it has no trees, for its notice.
pub fn rows(entries: [Entry], survey: Survey, dates: Dates) -> List<List<Text>> {
  blank = cells(none, survey, dates)
  body = if entries.is_empty() and dates.is_old() {
    [blank]
  } else {
    entries.map(entry => cells(entry, survey, dates))
  }

  [blank.map(cell => cell.heading)] + body.map(row => row.map(cell => cell.text))
}
