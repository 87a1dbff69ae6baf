import test_tabs { BrowserTab, css, open_tab }
import ../list_helpers { first_row }
import ../page_helpers { drawn, enter, open_hedge, open_survey, roughly, survey_of, zoom_in }
import ../pointer_helpers { at, finger, mouse }
import ../rules/helpers { hedge }
import ../rules/span { Span }

with test_tabs

fn crown(tab: BrowserTab) -> List<(F64, F64)> { roughly(drawn(tab, ".crown")) }

fn wire(tab: BrowserTab, step: Size) -> (F64, F64) { roughly(drawn(tab, ".measured"))[step] }

test "dragging the measured point refits the wire as it goes, and is one step to undo" {
  tab = open_hedge()
  mouse.pull(tab, at(30.0, 11.0), at(30.0, 9.5))
  expect wire(tab, 28) == (30.0, 9.5) and tab.is_visible("Refer to utility")
  mouse.lift(tab)
  tab.click("Undo")
  expect first_row(tab, [:year, :clearance]) == "Year 3, 4.00 m" and tab.is_disabled("Undo")
}

test "the wire can be pulled by its curve or its ends, and a click on it changes nothing" {
  tab = open_hedge()
  mouse.drag(tab, at(15.0, 11.25), at(15.0, 11.25))
  expect tab.is_disabled("Undo")
  mouse.drag(tab, at(15.0, 11.25), at(15.0, 10.0))
  mouse.drag(tab, at(0.0, 12.0), at(1.0, 13.0))
  mouse.drag(tab, at(60.0, 12.0), at(60.0, 11.0))
  expect [wire(tab, 0), wire(tab, 14), wire(tab, 56)] == [(0.0, 13.0), (15.0, 10.0), (60.0, 11.0)]
}

test "Escape calls off a drag" {
  tab = open_hedge()
  mouse.pull(tab, at(30.0, 11.0), at(30.0, 9.5))
  tab.press("escape")
  mouse.move(tab, at(30.0, 9.0))
  mouse.lift(tab)
  expect first_row(tab, [:year, :clearance]) == "Year 3, 4.00 m" and tab.is_disabled("Undo")
}

test "a touch that the browser takes over changes nothing" {
  tab = open_hedge()
  finger.press(tab, at(30.0, 11.0))
  finger.move(tab, at(30.0, 9.5))
  expect first_row(tab, [:year, :clearance]) != "Year 3, 4.00 m"
  tab.cancel_touch()
  expect first_row(tab, [:year, :clearance]) == "Year 3, 4.00 m" and tab.is_disabled("Undo")
}

test "another tab's change during a drag isn't lost" {
  tab = open_hedge()
  other = open_tab("/")
  mouse.pull(tab, at(30.0, 11.0), at(30.0, 10.0))
  enter(other, "Span name", "Renamed")
  mouse.move(tab, at(30.0, 9.5))
  mouse.lift(tab)
  expect other.value("Span name") == "Renamed" and wire(other, 28) == (30.0, 9.5)
}

test "a tree slides along the ground, and its corners and edges shape it" {
  tab = open_hedge()
  mouse.drag(tab, at(29.0, 4.0), at(19.0, 7.0))
  expect crown(tab) == [(18.0, 1.0), (22.0, 1.0), (22.0, 6.0), (18.0, 6.0)]
  mouse.drag(tab, at(22.0, 6.0), at(23.0, 5.0))
  mouse.drag(tab, at(18.0, 3.5), at(16.0, 4.0))
  expect crown(tab) == [(18.0, 1.0), (22.0, 1.0), (23.0, 5.0), (18.0, 6.0), (16.0, 4.0)]
  mouse.drag(tab, at(45.0, 5.0), at(45.0, 5.0))
  expect tab.count(css(".corner")) == 0
}

test "corners can be removed, down to three" {
  tab = open_hedge()
  tab.click("T1 Hedge 1")
  tab.double_click("Corner 1 of T1")
  tab.press_in("Corner 1 of T1", "delete")
  expect crown(tab) == [(32.0, 1.0), (32.0, 6.0), (28.0, 6.0)]
  expect tab.is_visible("A crown needs at least three corners.")
}

test "a double-click that chooses a tree doesn't remove a corner that then appears under it" {
  tab = open_hedge()
  mouse.move(tab, at(31.9, 5.9))
  tab.double_click(css("#picture"))
  expect tab.count(css(".corner")) == 4 and tab.is_disabled("Undo")
}

test "the arrow keys move a handle" {
  tab = open_hedge()
  for key in ["down", "down", "shift+up", "right"] { tab.press_in("Measured point", key) }
  expect (tab.value("Wire height m"), tab.value("From pole A m")) == ("10.81", "30.10")
  tab.press("ctrl+z")
  expect tab.value("From pole A m") == "30.00"
}

test "a drag follows the pointer when the picture is zoomed in" {
  tab = open_hedge()
  zoom_in(tab)
  mouse.drag(tab, at(30.0, 11.0), at(30.0, 9.5))
  expect wire(tab, 28) == (30.0, 9.5)
}

test "a drag ends when it's let go outside the picture, even if the wire it held has gone" {
  tab = open_hedge()
  mouse.pull(tab, at(6.0, 11.65), at(4.0, 2.0))
  expect tab.has_text(css(".warnings"), "No wire fits")
  mouse.move(tab, at(4.0, -8.0))
  mouse.lift(tab)
  mouse.move(tab, at(30.0, 9.0))
  expect tab.value("Wire height m") == "1.00" and tab.is_enabled("Undo")
}

test "a tag chooses its tree, and on a phone the corners wait for a closer look" {
  tab = open_hedge()
  tab.resize(390, 800)
  tab.click(css("#picture .tag .number"))
  expect tab.is_visible("Drag the tree to move it, or zoom in to shape its crown.")
  expect tab.count(css(".corner")) == 0
  zoom_in(tab)
  expect tab.count(css(".corner")) == 4
}

test "Enter on a corner adds one after it, which the arrow keys then move" {
  tab = open_hedge()
  tab.click("T1 Hedge 1")
  tab.press_in("Corner 3 of T1", "enter")
  expect crown(tab) == [(28.0, 1.0), (32.0, 1.0), (32.0, 6.0), (30.0, 6.0), (28.0, 6.0)]
  tab.press("tab")
  tab.press("up")
  expect first_row(tab, [:year, :clearance]) == "Year 2, 3.90 m"
}

test "on the longest span, zooming in reaches the corners on any screen" {
  set_time_limit(120s)
  var survey = survey_of([hedge(1, 6, 0.5)])
  survey.span = Span { ..survey.span, length: 300, slope: each(0, 40), measured_along: 150 }
  tab = open_survey(survey)
  tab.resize(each(320, 1400), 800)
  tab.click("T1 Hedge 1")
  for _ in 0..6 { tab.press_in("Side view of the span", "+") }
  expect tab.count(css(".corner")) == 4
}
