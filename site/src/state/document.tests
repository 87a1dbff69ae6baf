import json
import test_tabs { BrowserTab, css }
import ../page_helpers { enter, open_hedge, survey_of, work_list }
import ../rules/helpers { hedge }

with test_tabs

// Another tab makes the hedge grow faster and adds a second, while this one is frozen.
fn miss_a_change(tab: BrowserTab) {
  newer = survey_of([hedge(1, 6, 0.75), hedge(2, 4, 0.1)])
  tab.store(:local, "survey", json.encode(newer), is_heard: false)
}

test "a tab that slept through another's work doesn't erase it" {
  tab = open_hedge()
  miss_a_change(tab)
  enter(tab, "Span name", "Renamed")
  tab.reload()
  expect tab.value("Span name") == "Renamed" and work_list(tab).size == 2
}
