import csv
import json
import test_tabs { css, open_tab, role }
import ../list_helpers { first_row, work_list }
import ../page_helpers { choose, enter, open_file, open_hedge, open_survey, survey_of }
import ../rules/helpers { hedge, pincer }
import ../rules/survey { Survey }

with test_tabs

test "the CSV has the work list, in its order" {
  tab = open_survey(survey_of([hedge(1, 6, 0.5), hedge(2, 7.5, 0)]))
  choose(tab, "Export", "Work list, as CSV")
  file = tab.downloads()[0]
  expect file.name == "Test span.csv"
  expect csv.rows(file.text(), ',')[1..].map(row => row.join("|")) == [
    "Test span|T2 Hedge 2|Refer to utility|Now|2030|2.50|Iced|Keep crews off|Cut line at 6.99 m, for the utility||0.00",
    "Test span|T1 Hedge 1|Trim now|Year 3|2033|4.00|Iced|Cut to 4.99 m|Level, from the ground under its middle: 1.01 m off, 20% of the crown||0.00",
  ]
}

test "the CSV names the worst condition at the survey, under its heading" {
  tab = open_survey(survey_of([pincer(), hedge(2, 6.9, 5)]))
  choose(tab, "Export", "Work list, as CSV")
  expect csv.rows(tab.downloads()[0].text(), ',').map(row => row[3..7].join("|")) == [
    "Intrudes|Calendar year|Clearance now (m)|Worst condition",
    "Year 1|2031|3.10|Iced",
    "Year 5|2035|3.67|Cold",
  ]
}

test "the CSV of a span with no name is called Span" {
  tab = open_survey(named(""))
  choose(tab, "Export", "Work list, as CSV")
  expect tab.downloads()[0].name == "Span.csv"
}

test "a saved span opens again after a new one is started" {
  tab = open_hedge()
  before = work_list(tab)
  choose(tab, "Export", "This span, to open later")
  choose(tab, "New", "An empty span")
  expect work_list(tab).is_empty() and tab.is_visible("Within 3.00 m of the wire")
  open_file(tab, "span.json", tab.downloads()[0].body)
  expect work_list(tab) == before
}

test "a file that isn't a span changes nothing" {
  tab = open_hedge()
  open_file(tab, "notes.json", `{"name": "Shopping"}`)
  expect tab.is_visible("notes.json isn't a span that this page saved.")
  expect first_row(tab, [:year, :clearance]) == "Year 3, 4.00 m"
}

test "loading the example can be undone" {
  tab = open_hedge()
  choose(tab, "New", "The example")
  expect work_list(tab).size == 6
  tab.click("Undo")
  expect first_row(tab, [:year, :clearance]) == "Year 3, 4.00 m"
}

test "saved text that can't be read is owned up to" {
  tab = open_tab("/")
  tab.store(:local, "survey", "damaged")
  tab.reload()
  expect tab.has_text(css(".warnings"), "couldn't be read, so this is the example")
}

test "a printout has the work and what it's based on, and no fields" {
  tab = open_hedge()
  enter(tab, "Wire at pole B m", "12.5")
  tab.set_printing(true)
  expect tab.texts(css(".basis p")) == [
    "Surveyed in 2030. The span is 60.00 m, on a slope of 0%. The wire is 12.00 m high at pole A and 12.50 m at pole B. At 10 °C, it was 11.00 m high, 30.00 m from A.",
    "It expands by 20.0 millionths for each °C. Conditions: As measured; Iced at 10 °C with 1.00 m of extra sag, swing 0°; Cold at -10 °C, swing 0°. Cuts to a height are level, even on a slope, and are measured from the ground under the middle of the crown. For a tree beside the line, that's the ground under the wire, opposite its middle. Side cuts are upright, and parallel to the line. Left and right are as seen from pole A.",
  ]
  expect work_list(tab).size == 1 and not tab.is_visible(css(".editor"))
}

test "a span that was replaced can be had back after a reload" {
  tab = open_hedge()
  before = work_list(tab)
  choose(tab, "New", "An empty span")
  tab.reload()
  choose(tab, "New", "Back to Test span, 1 tree")
  expect work_list(tab) == before
}

test "however a span is replaced, and in whichever tab, it can be had back" {
  set_time_limit(180s)
  first = open_hedge()
  before = first.stored(:local, "survey")
  second = open_tab("/")
  tab = if each(true, false) { first } else { second }
  match each("empty", "example", "file") {
    "empty" => choose(tab, "New", "An empty span")
    "example" => choose(tab, "New", "The example")
    else => open_file(tab, "other.json", json.encode(survey_of([])))
  }

  // Each tab's change makes the other forget its Undo.
  enter(second, "Span name", "Second")
  enter(first, "Span name", "Next span")
  next = first.stored(:local, "survey")
  count = work_list(first).size.with_noun("tree", "trees")
  choose(first, "New", "Back to Test span, 1 tree")
  expect first.stored(:local, "survey") == before

  // Going back replaces a span too.
  choose(first, "New", "Back to Next span, {count}")
  expect first.stored(:local, "survey") == next
}

test "the last ten spans are kept, latest first and each once" {
  set_time_limit(120s)
  tab = open_hedge()
  for number in [1, 2, 3, 4, 5, 6, 7, 8, 9, 10, 3, 11] {
    open_file(tab, "{number}.json", json.encode(named("S{number}")))
  }

  tab.click("New")
  expect tab.texts(role(:menuitem))[2..]
    == [3, 10, 9, 8, 7, 6, 5, 4, 2, 1].map(number => "Back to S{number}, 0 trees")
}

fn named(name: Str) -> Survey {
  var survey = survey_of([])
  survey.name = name
  survey
}
