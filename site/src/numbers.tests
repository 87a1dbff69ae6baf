// A tree's number may be on a crew's printout, so its span never gives it out again.
import test_tabs { open_tab, role }
import ./page_helpers { add_spruce, choose, open_file, remove }

with test_tabs

test "a removed tree's number isn't given out again after a reload, or Export and Open" {
  tab = open_tab("/")
  remove(tab, "T6 Oak")
  tab.reload()
  expect add_spruce(tab) == "T7 Spruce"
  remove(tab, "T7 Spruce")
  remove(tab, "T2 Maple")
  choose(tab, "Export", "This span, to open later")
  choose(tab, "New", "An empty span")
  expect add_spruce(tab) == "T1 Spruce"
  open_file(tab, "span.json", tab.downloads()[0].body)
  expect add_spruce(tab) == "T8 Spruce"
}

test "two tabs share one run of numbers" {
  (first, second) = (open_tab("/"), open_tab("/"))
  expect add_spruce(first) == "T7 Spruce"
  remove(second, "T7 Spruce")
  expect add_spruce(first) == "T8 Spruce" and add_spruce(second) == "T9 Spruce"
}

test "the list under New keeps a span's numbers, and no twin of it that has forgotten some" {
  set_time_limit(120s)
  tab = open_tab("/")
  back = "Back to Example: Mill Lane, poles 14 to 15, 6 trees"
  for number in [7, 8] {
    choose(tab, "New", "An empty span")
    choose(tab, "New", back)
    expect add_spruce(tab) == "T{number} Spruce"
    remove(tab, "T{number} Spruce")
  }

  choose(tab, "New", "An empty span")
  tab.click("New")
  expect tab.texts(role(:menuitem)).count(item => item == back) == 1
}
