// A tree's number may be on a crew's printout, so its span never gives it out again.
import test_tabs { BrowserTab, css, open_tab, role }
import ./list_helpers { listed }
import ./page_helpers { choose, open_file }

with test_tabs

fn remove(tab: BrowserTab, title: Str) {
  tab.click(title)
  tab.click("Remove this tree")
}

// Returns the new tree's title.
fn add_spruce(tab: BrowserTab) -> Text {
  choose(tab, "Add a tree", "Spruce")
  listed(tab, :chosen_title).join(", ")
}

test "a removed tree's number isn't given out again after a reload, or Export and Open" {
  tab = open_tab("/")
  remove(tab, "T6 Oak")
  tab.reload()
  expect add_spruce(tab) == "T7 Spruce"
  remove(tab, "T7 Spruce")
  remove(tab, "T2 Maple")
  choose(tab, "Export", "This span, to open later")
  choose(tab, "New", "An empty span")
  expect add_spruce(tab) == "T1 Spruce"
  open_file(tab, "span.json", tab.downloads()[0].body)
  expect add_spruce(tab) == "T8 Spruce"
}

test "two tabs share one run of numbers" {
  (first, second) = (open_tab("/"), open_tab("/"))
  expect add_spruce(first) == "T7 Spruce"
  remove(second, "T7 Spruce")
  expect add_spruce(first) == "T8 Spruce" and add_spruce(second) == "T9 Spruce"
}

test "the list under New keeps a span's numbers, and no twin of it that has forgotten some" {
  set_time_limit(120s)
  tab = open_tab("/")
  back = "Back to Example: Mill Lane, poles 14 to 15, 6 trees"
  for number in [7, 8] {
    choose(tab, "New", "An empty span")
    choose(tab, "New", back)
    expect add_spruce(tab) == "T{number} Spruce"
    remove(tab, "T{number} Spruce")
  }

  choose(tab, "New", "An empty span")
  tab.click("New")
  expect tab.texts(role(:menuitem)).count(item => item == back) == 1
}

// As the page wrote it before it kept track of removed trees.
const older_file = """
  \{"name":"Older","year":2027,"visit":4,
  "span":\{"length":60,"slope":0,"height_a":12,"height_b":12,"measured_along":30,"measured_height":11,"measured_celsius":10},
  "figures":\{"expansion":20,"limit":3,"conditions":[]},
  "trees":[
  \{"id":5,"name":"Ash","growth":\{"up":0,"out":0},"outline":[\{"along":9,"height":1},\{"along":12,"height":1},\{"along":9,"height":4}]},
  \{"id":1,"name":"Elm","growth":\{"up":0,"out":0},"outline":[\{"along":1,"height":1},\{"along":4,"height":1},\{"along":1,"height":4}]}]}
  """

test "a span that was saved before goes on from its highest number, even if that tree goes first" {
  set_time_limit(120s)
  tab = open_tab("/")
  if each(true, false) {
    open_file(tab, "older.json", older_file)
  } else {
    tab.store(:local, "survey", older_file)
  }

  if each(true, false) { remove(tab, "T5 Ash") }
  expect add_spruce(tab) == "T6 Spruce"
}

test "a span that was saved before has its trees in line, and no wind" {
  tab = open_tab("/")
  open_file(
    tab,
    "older.json",
    older_file.replace(`"conditions":[]`, `"conditions":[{"name":"Hot","celsius":70}]`),
  )
  tab.click("T5 Ash")
  expect tab.value("To the side m") == "0.00"
  tab.click("Utility figures")
  expect tab.value("Swing in Hot") == "0"
}
