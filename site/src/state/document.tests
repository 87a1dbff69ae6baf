import json
import test_tabs { BrowserTab }
import ../list_helpers { work_list }
import ../page_helpers { choose, enter, open_hedge, survey_of }
import ../pointer_helpers { at, mouse }
import ../rules/helpers { hedge }

with test_tabs

// Another tab makes the hedge grow faster and adds a second, while this one is frozen.
fn miss_a_change(tab: BrowserTab) {
  newer = survey_of([hedge(1, 6, 0.75), hedge(2, 4, 0.1)])
  tab.store(:local, "survey", json.encode(newer), is_heard: false)
}

test "a tab that slept through another's work doesn't erase it" {
  tab = open_hedge()
  miss_a_change(tab)
  enter(tab, "Span name", "Renamed")
  tab.reload()
  expect tab.value("Span name") == "Renamed" and work_list(tab).size == 2
}

test "whatever such a tab does first, the other's work is kept" {
  set_time_limit(180s)
  tab = open_hedge()
  enter(tab, "Next visit in years", "5")
  enter(tab, "Next visit in years", "6")
  tab.click("Undo")
  tab.click("T1 Hedge 1")
  miss_a_change(tab)
  match each("type", "drag", "nudge", "add", "undo", "redo", "replace") {
    "type" => enter(tab, "Height m", "5")
    "drag" => mouse.drag(tab, at(30.0, 11.0), at(30.0, 10.5))
    "nudge" => tab.press_in("Measured point", "down")
    "add" => choose(tab, "Add a tree", "Oak")
    "undo" => tab.click("Undo")
    "redo" => tab.click("Redo")
    else => {
      choose(tab, "New", "The example")
      tab.click("Undo")
    }
  }

  tab.reload()
  tab.click("T1 Hedge 1")
  expect tab.value("Grows up m/yr") == "0.75" and tab.is_visible("T2 Hedge 2")
}

test "a tab that wakes shows the newest work" {
  tab = open_hedge()
  tab.hide()
  miss_a_change(tab)
  tab.show()
  expect work_list(tab).size == 2
}

test "changes that can't be saved still add up" {
  tab = open_hedge()
  tab.set_storage_full(true)
  enter(tab, "Span name", "Renamed")
  tab.hide()
  tab.show()
  enter(tab, "Next visit in years", "5")
  expect tab.value("Span name") == "Renamed" and tab.value("Next visit in years") == "5"
  tab.click("Undo")
  expect tab.value("Span name") == "Renamed" and tab.value("Next visit in years") == "4"
}
