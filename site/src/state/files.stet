// Starting another span, and taking this one away as a file.
import browser
import csv
import json
import widgets/toasts
import ../rules/entry { Entry }
import ../rules/example
import ../rules/survey { Survey }
import ./document
import ./sketching
import ./viewing

// A survey of a hundred trees is a tenth of this.
const largest_file = 2_000_000

fn replace_survey(next: Survey, notice: Str) {
  document.change(survey => survey = next)
  sketching.cancel()
  viewing.start_over()
  toasts.show("{notice} Undo brings back the last span.")
}

// The next span is usually on the same line, so it keeps the utility's figures.
pub fn start_new() {
  last = document.saved
  replace_survey(
    Survey("New span", document.this_year(), example.plain_span, last.figures, last.visit),
    "Started a new span, with the same figures.",
  )
}

pub fn load_example() {
  replace_survey(example.surveyed_in(document.this_year()), "Loaded the example.")
}

pub action open(file: File) {
  queue if running

  text = if Files.size(file) <= largest_file { await Files.read_text(file) } else { none }
  if text is some(contents) and json.try_decode<Survey>(contents) is some(opened) {
    replace_survey(opened, "Opened {Files.name(file)}.")
  } else {
    toasts.show("{Files.name(file)} isn't a span that this page saved.", kind: :error)
  }
}

fn file_stem() -> Text {
  if document.saved.name.is_blank() { "Span" } else { document.saved.name }
}

pub fn save() {
  Files.download(File([json.encode(document.saved)], "{file_stem()}.json"))
}

const headings: List<Text> = [
  "Span", "Tree", "Action", "Intrudes", "Calendar year", "Clearance now (m)", "Worst condition",
  "Cut", "Remark",
]

pub fn download_work_list() {
  corridor = document.corridor else return
  survey = document.current
  var sheet = csv.Writer.for_people(',', [:words, :words])
  sheet.write_row(headings)
  for finding in document.findings {
    entry = Entry(finding.job, finding.cut, corridor, survey.year)
    sheet.write_row([
      survey.name,
      entry.title,
      entry.action.label,
      entry.first_year,
      entry.calendar_year,
      "{entry.clearance}",
      entry.condition,
      entry.order,
      entry.remark,
    ])
  }

  // Excel needs the byte-order mark to read it as UTF-8.
  Files.download(File(["\u{feff}{sheet.take_text()}"], "{file_stem()}.csv"))
}
