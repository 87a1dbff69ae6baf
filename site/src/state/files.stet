// Starting another span, and taking this one away as a file.
import browser
import csv
import json
import widgets/toasts
import ../rules/example
import ../rules/sheet
import ../rules/survey { Survey }
import ./document
import ./shelf
import ./sketching
import ./viewing

// A survey of a hundred trees is a tenth of this.
const largest_file = 2_000_000

fn replace_survey(next: Survey, notice: Str) {
  var last = copy next
  document.change(survey => swap(edit survey, edit last))
  shelf.put(last)
  sketching.cancel()
  viewing.start_over()
  toasts.show("{notice} The last span is kept under New.")
}

// The next span is usually on the same line, so it keeps the utility's figures.
pub fn start_new() {
  last = document.saved
  replace_survey(
    Survey("New span", document.this_year(), example.plain_span, last.figures, last.visit),
    "Started a new span, with the same figures.",
  )
}

pub fn load_example() {
  replace_survey(example.surveyed_in(document.this_year()), "Loaded the example.")
}

pub fn go_back_to(earlier: Survey) { replace_survey(earlier, "Went back to {name_of(earlier)}.") }

pub action open(file: File) {
  queue if running

  text = if Files.size(file) <= largest_file { await Files.read_text(file) } else { none }
  if text is some(contents) and json.try_decode<Survey>(contents) is some(opened) {
    replace_survey(opened, "Opened {Files.name(file)}.")
  } else {
    toasts.show("{Files.name(file)} isn't a span that this page saved.", kind: :error)
  }
}

pub fn name_of(survey: Survey) -> Text {
  if survey.name.is_blank() { "Span" } else { survey.name }
}

pub fn save() {
  Files.download(File([json.encode(document.saved)], "{name_of(document.saved)}.json"))
}

pub fn download_work_list() {
  if document.corridor is none { return }
  var writer = csv.Writer.for_people(',', [:words, :words])
  for row in sheet.rows(document.entries, document.current, document.dates) {
    writer.write_row(row)
  }

  // Excel needs the byte-order mark to read it as UTF-8.
  Files.download(File(["\u{feff}{writer.take_text()}"], "{name_of(document.saved)}.csv"))
}
