import test_tabs { css }
import ../list_helpers { first_row, listed }
import ../page_helpers { drawn, enter, open_hedge, open_survey, survey_of }
import ../pointer_helpers { at, finger }
import ../rules/geometry { Bounds }
import ../rules/helpers { box, hedge }
import ../rules/tree { Tree }

with test_tabs

test "a tree's fields reshape it and change its forecast" {
  tab = open_hedge()
  tab.click("T1 Hedge 1")
  enter(tab, "Height m", "3")
  enter(tab, "Width m", "10")
  enter(tab, "From pole A m", "32")
  enter(tab, "Grows up m/yr", "0.7")
  enter(tab, "Name of T1", "Privet")
  expect geometry.bounds(drawn(tab, ".crown"))
    == Bounds { left: 27.0, right: 37.0, bottom: 0.5, top: 3.0 }
  expect first_row(tab, [:year, :clearance]) == "Year 6, 7.00 m" and tab.is_visible("T1 Privet")
  enter(tab, "Grows out m/yr", "1.5")
  expect first_row(tab, [:year, :clearance]) == "Year 3, 7.00 m"
    and tab.has_text(css(".editor"), "its top also rises by 1.50 m")
}

test "the chart has each year's clearance, and a bar shows its year" {
  tab = open_hedge()
  tab.click("T1 Hedge 1")
  expect tab.texts(css(".chart button:not(.inside)")) == ["0", "1", "2"]
  expect tab.is_visible("Year 0: 4.00 m") and tab.is_visible("Year 12: 0.00 m")
  tab.click("Year 5: 1.50 m")
  expect tab.is_visible("Year 5 · 2035")
}

test "the chart's bars are to scale, and a year at the limit just reaches its line" {
  tab = open_hedge()
  tab.click("T1 Hedge 1")
  bars = tab.bounding_boxes(css(".chart .bar"))
  expect bars[0].height.is_near(2.0 * bars[4].height, 1.0)
  expect bars[2].y.is_near(tab.bounding_box(css(".chart .limit")).y, 2.0)
}

test "a half-typed entry stays with its own tree when another is chosen" {
  tab = open_survey(survey_of([hedge(1, 6, 0.5), hedge(2, 4, 0.1)]))
  tab.click("T2 Hedge 2")
  tab.type("Height m", "4.5")
  tab.click("T1 Hedge 1")
  expect tab.value("Height m") == "6.00"
  tab.click("T2 Hedge 2")
  expect tab.value("Height m") == "4.50"
}

test "a tree can be added, removed and brought back" {
  tab = open_hedge()
  tab.click("Add a tree")
  tab.click("Poplar")
  expect tab.value("From pole A m") == "15.00" and tab.value("Grows up m/yr") == "0.90"
  tab.click("Remove this tree")
  expect listed(tab, :title) == ["T1 Hedge 1"]
  tab.click("Undo")
  expect listed(tab, :title) == ["T2 Poplar", "T1 Hedge 1"]
}

test "a crown that's past a pole is flagged" {
  tab = open_hedge()
  tab.click("T1 Hedge 1")
  enter(tab, "From pole A m", "58")
  expect not tab.has_text(css(".editor"), "reaches past a pole")
  enter(tab, "From pole A m", "58.5")
  expect tab.has_text(css(".editor"), "reaches past a pole")
}

test "a growth rate that's typed is kept when a finger chooses the next tree" {
  tab = open_survey(survey_of([
    hedge(1, 6, 0.5),
    Tree { ..hedge(2, 5, 0.1), outline: box(10, 14, 1, 5) },
  ]))
  tab.click("T2 Hedge 2")
  tab.type("Grows up m/yr", "1.5")
  finger.click(tab, at(30.0, 4.0))
  expect tab.value("Name of T1") == "Hedge 1"
  expect listed(tab, :action) == ["Trim now", "Trim now"]
}
