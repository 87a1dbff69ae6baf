// Trees that have to be left alone.
import json
import test_tabs { BrowserTab, css }
import ./page_helpers {
  choose, four_trees, hot_survey, open_file, open_four_trees, select, set_hold, work_list,
}

with test_tabs

// What the choice holds for each of the four trees.
fn holds(tab: BrowserTab) -> List<Text> {
  [1, 2, 3, 4].map(id => {
    select(tab, "T{id}")
    tab.value("On hold")
  })
}

test "a hold is chosen from three reasons, is undone like any change, and isn't on a new tree" {
  tab = open_four_trees()
  set_hold(tab, "T3", "Owner refused")
  expect tab.texts(css("label:last-child option"))
    == ["No", "Owner refused", "Nesting birds", "Protected tree"]
  tab.click("Undo")
  expect tab.value("On hold") == "no"
  tab.click("Redo")
  expect holds(tab) == ["no", "no", "owner_refused", "no"]
  select(tab, "T3")
  choose(tab, "Add a tree", "Oak")
  expect tab.value("Name of T5") == "Oak" and tab.value("On hold") == "no"
}

test "a hold and its reason last through a reload, and through Export and Open" {
  tab = open_four_trees()
  set_hold(tab, "T1", "Nesting birds")
  set_hold(tab, "T3", "Owner refused")
  set_hold(tab, "T4", "Protected tree")
  tab.reload()
  expect holds(tab) == ["nesting_birds", "no", "owner_refused", "protected_tree"]
  choose(tab, "Export", "This span, to open later")
  choose(tab, "New", "An empty span")
  open_file(tab, "span.json", tab.downloads()[0].body)
  expect holds(tab) == ["nesting_birds", "no", "owner_refused", "protected_tree"]
}

test "a span that was saved before there were holds has none, and lists what it did" {
  older = json.encode(hot_survey(2027, four_trees())).replace(`,"hold":"no"`, "")
  expect not older.contains("hold")
  tab = open_four_trees()
  choose(tab, "New", "An empty span")
  if each(true, false) {
    open_file(tab, "older.json", older)
  } else {
    tab.store(:local, "survey", older)
    tab.reload()
  }

  expect holds(tab) == ["no", "no", "no", "no"]
  expect tab.texts(css(".work .cell b")).chunks(3).map(row => row.join("|")) == [
    "Year 3|4.05 m|Cut to 5.55 m",
    "Year 4|4.72 m|Cut to 5.72 m",
    "Year 4|4.00 m|Side cut, 4.20 m from the line",
    "Year 17|8.07 m|No cut",
  ]
}

test "a file with any other reason is refused, and the open span stays" {
  tab = open_four_trees()
  set_hold(tab, "T3", "Owner refused")
  (before, saved) = (work_list(tab), tab.stored(:local, "survey") else panic("it was saved"))
  bad = each(`"bats"`, `""`, "null", "1")
  open_file(tab, "bad.json", saved.replace(`"owner_refused"`, bad))
  expect tab.is_visible("bad.json isn't a span that this page saved.")
  expect work_list(tab) == before and tab.stored(:local, "survey") == saved
}
