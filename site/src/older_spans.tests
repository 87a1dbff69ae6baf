// Spans that an earlier version of the page saved, which lack some of today's fields.
import json
import test_tabs { open_tab }
import ./list_helpers { listed }
import ./page_helpers {
  add_spruce, choose, four_trees, holds, hot_survey, open_file, open_four_trees, remove,
}

with test_tabs

// As the page wrote it before it had removed numbers, positions, wind or holds.
const older_file = """
  \{"name":"Older","year":2027,"visit":4,
  "span":\{"length":60,"slope":0,"height_a":12,"height_b":12,"measured_along":30,"measured_height":11,"measured_celsius":10},
  "figures":\{"expansion":20,"limit":3,"conditions":[]},
  "trees":[
  \{"id":5,"name":"Ash","growth":\{"up":0,"out":0},"outline":[\{"along":9,"height":1},\{"along":12,"height":1},\{"along":9,"height":4}]},
  \{"id":1,"name":"Elm","growth":\{"up":0,"out":0},"outline":[\{"along":1,"height":1},\{"along":4,"height":1},\{"along":1,"height":4}]}]}
  """

test "an older span goes on from its highest number, even if that tree goes first" {
  set_time_limit(120s)
  tab = open_tab("/")
  if each(true, false) {
    open_file(tab, "older.json", older_file)
  } else {
    tab.store(:local, "survey", older_file)
  }

  if each(true, false) { remove(tab, "T5 Ash") }
  expect add_spruce(tab) == "T6 Spruce"
}

test "an older span has its trees in line, and no wind" {
  tab = open_tab("/")
  open_file(
    tab,
    "older.json",
    older_file.replace(`"conditions":[]`, `"conditions":[{"name":"Hot","celsius":70}]`),
  )
  tab.click("T5 Ash")
  expect tab.value("To the side m") == "0.00"
  tab.click("Utility figures")
  expect tab.value("Swing in Hot") == "0"
}

test "a span that was saved before there were holds has none, and lists what it did" {
  older = json.encode(hot_survey(2027, four_trees())).replace(`,"hold":"no"`, "")
  expect not older.contains("hold")
  tab = open_four_trees()
  choose(tab, "New", "An empty span")
  if each(true, false) {
    open_file(tab, "older.json", older)
  } else {
    tab.store(:local, "survey", older)
    tab.reload()
  }

  expect holds(tab) == ["no", "no", "no", "no"]
  expect listed(tab, :year) == ["Year 3", "Year 4", "Year 4", "Year 17"]
  expect listed(tab, :clearance) == ["4.05 m", "4.72 m", "4.00 m", "8.07 m"]
  expect listed(tab, :order)
    == ["Cut to 5.55 m", "Cut to 5.72 m", "Side cut, 4.20 m from the line", "No cut"]
}
