// A crown that's above the wire, whose trunk may be in line with it.
import test_tabs { BrowserTab, css }
import ./list_helpers { listed, work_list }
import ./page_helpers {
  enter, exported_rows, hot_survey, open_four_trees, open_survey, select, set_hold,
}
import ./rules/helpers { box }
import ./rules/tree { Growth, Outline, Tree }

with test_tabs

const note = "Over the wire: check the trunk"

fn open_crown(outline: Outline) -> BrowserTab {
  growth = Growth { up: 0.3, out: 0.1 }
  open_survey(hot_survey(2027, [Tree { id: 1, name: "", outline, growth }]))
}

test "a crown over the wire has a note, even on hold, but not beside the line" {
  tab = open_crown(box(25, 35, 15.5, 19))
  expect work_list(tab)
    == ["T1 Can wait Year 15 2042 4.47 m As measured No cut Clear until the visit {note}"]
  set_hold(tab, "T1", "Nesting birds")
  expect work_list(tab)
    == ["T1 On hold Year 15 2042 4.47 m As measured Do not cut Nesting birds {note}"]
  enter(tab, "To the side m", "2")
  expect work_list(tab)[0].ends_with("4.89 m As measured Do not cut Nesting birds")
}

test "a referral has no such note, and nor has a tree that's under the wire or beside it" {
  tab = open_crown(box(25, 35, 13, 19))
  expect tab.is_visible("Refer to utility") and listed(tab, :note).is_empty()
  expect listed(open_four_trees(), :note).is_empty()
}

test "it comes before the note about the next span, on screen, on paper and in the CSV" {
  tab = open_crown(box(57, 63, 16, 19))
  next_span = "Past pole B: check the next span too"
  expect exported_rows(tab)[1][2..9].join("|")
    == "Can wait|Year 11|2038|4.00|As measured|No cut|Clear until the visit. {note}. {next_span}"
  tab.set_printing(each(false, true))
  expect listed(tab, :note) == [note, next_span]
}

test "the tree's own panel warns of it too, as soon as a greater height lifts the crown" {
  tab = open_crown(box(25, 35, 5, 6.5))
  select(tab, "T1")
  expect tab.count(css(".editor .alert")) == 0
  enter(tab, "Height m", "21")
  expect tab.texts(css(".editor .alert")) == ["This crown is over the wire. Check its trunk."]
}

test "one row of the CSV can have a hold, both notes and an old survey's notice" {
  tab = open_crown(box(57, 63, 16, 19))
  enter(tab, "Survey year", "2021")
  set_hold(tab, "T1", "Protected tree")
  expect exported_rows(tab)[1] == [
    "Test span",
    "T1",
    "On hold",
    "Year 11",
    "2032",
    "4.00",
    "As measured",
    "Do not cut",
    "Protected tree. Over the wire: check the trunk. Past pole B: check the next span too",
    "",
    "0.00",
    "Surveyed in 2021. Years, clearances and cuts count from then. The visit in 2025 is overdue.",
  ]
}

test "the panel warns of the trunk and then of the next span, which it does even with no wire" {
  tab = open_crown(box(57, 63, 16, 19))
  next_span = "This crown reaches past a pole. Check it against the next span too."
  select(tab, "T1")
  expect tab.texts(css(".editor .alert"))
    == ["This crown is over the wire. Check its trunk.", next_span]
  tab.click("Span")
  enter(tab, "Wire height m", "13")
  tab.click("Tree")
  expect tab.texts(css(".editor .alert")) == [next_span]
}
