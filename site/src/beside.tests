// Trees that stand to one side of the line.
import json
import test_tabs { css }
import ./list_helpers { first_row, listed, work_list }
import ./page_helpers { choose, enter, exported_rows, hot_survey, open_file, open_survey }
import ./rules/helpers { tall }
import ./rules/tree { Tree }

with test_tabs

test "a tall tree is measured across to the wire, from either side" {
  tab = open_survey(hot_survey(2027, [tall(0)]))
  expect work_list(tab) == [
    "T1 Refer to utility Now 2027 0.00 m As measured Keep crews off Cut line at 5.37 m, for the utility",
  ]
  tab.click("T1")
  enter(tab, "To the side m", "4")
  expect first_row(tab, [:year, :clearance]) == "Year 4, 4.00 m" and tab.is_visible("Trim now")
  expect tab.is_visible("Year 4: 2.80 m") and tab.texts(css(".dimension text")) == ["4.00 m"]
  expect exported_rows(tab)[1][7..9].join("|")
    == "Side cut, 4.20 m from the line|Upright, measured level from under the still wire: 0.20 m off"
  tab.type("Side, from pole A", "Right")
  expect first_row(tab, [:year, :clearance]) == "Year 4, 4.00 m"
    and listed(tab, :position) == ["4.00 m right"]
  enter(tab, "To the side m", "8")
  expect first_row(tab, [:year, :clearance]) == "Year 17, 8.00 m" and tab.is_visible("Can wait")
  for _ in 0..2 { tab.click("Undo") }
  expect listed(tab, :position) == ["4.00 m left"] and tab.value("To the side m") == "4.00"
  choose(tab, "Add a tree", "Oak")
  expect tab.value("To the side m") == "0.00"
}

test "positions are in the list, the CSV and the printout, and last through Export and Open" {
  tab = open_survey(hot_survey(2027, [tall(2), Tree { ..tall(8), side: :right }, tall(0)]))
  choose(tab, "Export", "This span, to open later")
  choose(tab, "New", "An empty span")
  open_file(tab, "span.json", tab.downloads()[0].body)
  tab.reload()
  expect exported_rows(tab).map(row => "{row[1]}|{row[9..].join("|")}")
    == ["Tree|Side|To the side (m)", "T3||0.00", "T1|Left|2.00", "T2|Right|8.00"]
  tab.set_printing(each(false, true))
  expect listed(tab, :tree_cell) == ["T3", "T1 2.00 m left", "T2 8.00 m right"]
}

test "a distance that's out of range is refused, whether typed or in a file" {
  survey = hot_survey(2027, [tall(50)])
  tab = open_survey(survey)
  tab.click("T1")
  bad = each("-1", "50.01")
  enter(tab, "To the side m", bad)
  expect tab.is_visible("0 to 50, to the centimeter")
  open_file(tab, "bad.json", json.encode(survey).replace(`"aside":50.00`, `"aside":` + bad))
  expect tab.is_visible("bad.json isn't a span that this page saved.")
  expect listed(tab, :position) == ["50.00 m left"] and tab.is_disabled("Undo")
}
