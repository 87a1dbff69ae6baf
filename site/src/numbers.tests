// A tree's number may be on a crew's printout, so its span never gives it out again.
import test_tabs { BrowserTab, css, open_tab }
import ./page_helpers { choose }

with test_tabs

fn remove(tab: BrowserTab, title: Str) {
  tab.click(title)
  tab.click("Remove this tree")
}

// Returns the new tree's title.
fn add_spruce(tab: BrowserTab) -> Text {
  choose(tab, "Add a tree", "Spruce")
  tab.texts(css(".row-link[aria-current=true]")).join(", ")
}

test "a removed tree's number isn't given out again after a reload" {
  tab = open_tab("/")
  remove(tab, "T6 Oak")
  tab.reload()
  expect add_spruce(tab) == "T7 Spruce"
}
