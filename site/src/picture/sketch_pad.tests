import test_tabs { BrowserTab, css }
import ../page_helpers { aim, drawn, open_survey, roughly, survey_of }

with test_tabs

fn start_outline() -> BrowserTab {
  tab = open_survey(survey_of([]))
  tab.click("Outline a crown")
  tab
}

fn click_at(tab: BrowserTab, corners: [(F64, F64)]) {
  for (x, y) in corners {
    aim(tab, x, y)
    tab.pointer_down()
    tab.pointer_up()
  }
}

const triangle = [(26.0, 2.0), (34.0, 2.0), (30.0, 8.0)]

test "clicking the corners and then the first again makes a tree, which is judged at once" {
  tab = start_outline()
  click_at(tab, triangle)
  click_at(tab, triangle[..1])
  expect roughly(drawn(tab, ".crown")) == triangle
  expect tab.texts(css(".work td .verdict")) == ["Refer to utility"]
  expect tab.value("Name of T1") == "New tree" and tab.is_visible("Outline a crown")
}

test "tracing round a crown makes a tree" {
  tab = start_outline()
  aim(tab, 10.0, 2.0)
  tab.pointer_down()
  for (x, y) in [(14.0, 2.0), (14.0, 5.0), (10.0, 5.0), (10.0, 2.2)] { aim(tab, x, y) }
  tab.pointer_up()
  expect roughly(drawn(tab, ".crown")) == [(10.0, 2.0), (14.0, 2.0), (14.0, 5.0), (10.0, 5.0)]
}

test "too few corners are refused, and a wrong one can be taken back" {
  tab = start_outline()
  click_at(tab, triangle[..2])
  tab.click("Finish the outline")
  expect tab.is_visible("An outline needs at least three corners, with some room between them.")
  click_at(tab, [(40.0, 9.0)])
  tab.press("ctrl+z")
  click_at(tab, triangle[2..])
  tab.click("Finish the outline")
  expect roughly(drawn(tab, ".crown")) == triangle
}

test "Escape drops an outline, and the next one starts afresh" {
  tab = start_outline()
  click_at(tab, triangle)
  expect drawn(tab, ".sketch").size == 3
  tab.press("escape")
  tab.click("Outline a crown")
  expect drawn(tab, ".sketch").is_empty() and tab.count(css(".crown")) == 0
}
