// A survey that's read in a later year than it was made.
import clock { FakeClock }
import json
import test_tabs { css, open_blank_tab, wait }
import ./list_helpers { first_row, listed, work_list }
import ./page_helpers { enter, exported_rows, hot_survey, open_survey }
import ./rules/helpers { box, upright }
import ./rules/survey { CalendarYear, Survey }
import ./rules/work_order { Visit }

with test_tabs

// These are inside the limit in years 2, 3 and 4.
fn three_trees(year: CalendarYear, visit: Visit) -> Survey {
  outlines = [box(27, 33, 2, 6.5), box(27, 33, 2, 6), box(27, 33, 2, 5.5)]
  var survey = hot_survey(year, outlines.map(outline => upright(outline, 0.5)))
  survey.visit = visit
  survey
}

test "a tree that was forecast to be inside the limit by this year is referred" {
  tab = open_survey(three_trees(2024, 5))
  expect work_list(tab) == [
    "T1 Refer to utility Year 2 2026 3.88 m Hot Keep crews off Forecast inside the limit by 2026. Measure again",
    "T2 Refer to utility Year 3 2027 4.38 m Hot Keep crews off Forecast inside the limit by 2027. Measure again",
    "T3 Trim now Year 4 2028 4.88 m Hot Cut to 4.87 m Level, from the ground under its middle: 0.63 m off, 18% of the crown",
  ]
  expect exported_rows(tab)[1..3].map(row => row[7..9].join("|")) == [
    "Keep crews off|Forecast inside the limit by 2026. Measure again",
    "Keep crews off|Forecast inside the limit by 2027. Measure again",
  ]
  expect tab.texts(css(".tag .year")) == ["Year 4", "Refer now", "Refer now"]
  enter(tab, "Survey year", "2027")
  expect listed(tab, :action) == ["Trim now", "Trim now", "Trim now"]
}

test "it's referred even if it was to wait for a visit that's now past" {
  tab = open_survey(three_trees(2024, 1))
  expect listed(tab, :action) == ["Refer to utility", "Refer to utility", "Can wait"]
}

test "a tree that was inside at the survey keeps its usual remark" {
  tab = open_survey(hot_survey(2024, [upright(box(27, 33, 2, 8), 0.1)]))
  expect listed(tab, :order_cell) == ["Keep crews off Cut line at 6.97 m, for the utility"]
}

test "the picture doesn't trim a tree that's referred on its forecast" {
  tab = open_survey(three_trees(2024, 5))
  tab.click("After trimming")
  tab.type("Year shown", "5")
  expect tab.is_visible("Inside the limit: T1, T2")
}

test "the screen, the printout and the CSV give an old survey's year, and an overdue visit" {
  set_time_limit(120s)
  (year, visit, notice) = each(
    (2024, 5, "Surveyed in 2024. Years, clearances and cuts count from then."),
    (2026, 1, "Surveyed in 2026. Years, clearances and cuts count from then."),
    (
      2024,
      1,
      "Surveyed in 2024. Years, clearances and cuts count from then. The visit in 2025 is overdue.",
    ),
    (
      2024,
      2,
      "Surveyed in 2024. Years, clearances and cuts count from then. The visit in 2026 is overdue.",
    ),
  )
  tab = open_survey(three_trees(year, visit))
  expect tab.is_visible(notice)
  expect exported_rows(tab).map(row => row[11..].join("|")) == ["Survey", notice, notice, notice]
  tab.set_printing(true)
  expect tab.is_visible(notice)
}

test "the CSV of an old survey with no trees still gives its year" {
  expect exported_rows(open_survey(hot_survey(2024, [])))[1..].map(row => row.join("|"))
    == ["Test span|||||||||||Surveyed in 2024. Years, clearances and cuts count from then."]
}

test "only orders say now in an old survey, and one from this year or later has no notice" {
  tab = open_survey(hot_survey(2026, [
    upright(box(27, 33, 2, 8), 0.1), upright(box(7, 9, 2, 6), 1),
  ]))
  tab.click("T1")
  expect not tab.screen()
    .replace("Trim now", "")
    .replace("Refer now", "")
    .lower_ascii()
    .contains("now")
  expect first_row(tab, [:year, :clearance]) == "At survey, 2.38 m"
    and tab.is_visible("Clearance in 2026")
  expect tab.texts(css(".years li"))[0] == "2026"
  expect exported_rows(tab)[..2].map(row => row[3..6].join("|"))
    == ["Intrudes|Calendar year|Clearance in 2026 (m)", "At survey|2026|2.38"]

  tab.click("Span")
  enter(tab, "Survey year", each("2027", "2028"))
  expect first_row(tab, [:year, :clearance]) == "Now, 2.38 m" and tab.is_visible("Clearance now")
  expect tab.texts(css(".years li"))[0] == "Now" and tab.count(css(".warnings p")) == 0
  expect exported_rows(tab)[0][5..].join("|")
    == "Clearance now (m)|Worst condition|Cut|Remark|Side|To the side (m)"
}

// 23:58:30 UTC on 2027-12-31.
const new_years_eve = 1_830_297_510_000

test "a page that's left open refers a tree as soon as its year begins"
    with Clock = FakeClock { ms: new_years_eve } {
  tab = open_survey(three_trees(2024, 5))
  wait(80s)
  expect listed(tab, :action)[2] == "Trim now"
  wait(11s)
  expect listed(tab, :action)[2] == "Refer to utility"
}

test "this year is the one where the device is" with Clock = FakeClock { ms: new_years_eve } {
  tab = open_blank_tab()
  tab.set_time_zone("Asia/Tokyo")
  tab.visit("/")
  tab.store(:local, "survey", json.encode(three_trees(2024, 5)))
  expect listed(tab, :action)[2] == "Refer to utility"
}
