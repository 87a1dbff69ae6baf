import test_tabs { css, open_tab }
import ../list_helpers { first_row, listed }
import ../page_helpers { drawn, enter, open_hedge, open_survey, survey_of }
import ../pointer_helpers { at, finger }
import ../rules/geometry { Point }
import ../rules/helpers { box, hedge }
import ../rules/tree { Tree }

with test_tabs

test "each of the span's fields moves the wire" {
  tab = open_hedge()
  enter(tab, "Span length m", "56")
  enter(tab, "Wire at pole A m", "13")
  enter(tab, "Wire at pole B m", "12.5")
  enter(tab, "Slope up to B %", "-10")
  enter(tab, "From pole A m", "20")
  enter(tab, "Wire height m", "11.5")
  wire = drawn(tab, ".measured")
  expect [wire[0], wire[20], wire[56]]
    == [Point { x: 0.0, y: 13.0 }, Point { x: 20.0, y: 9.5 }, Point { x: 56.0, y: 6.9 }]
}

test "the visit and the survey year change the work" {
  tab = open_hedge()
  enter(tab, "Next visit in years", "2")
  enter(tab, "Survey year", "2040")
  expect listed(tab, :action) == ["Can wait"]
  expect tab.is_visible("Keeping 3.00 m from the wire until the visit in 2042")
}

test "the cut follows the visit and the limit" {
  // It's the iced wire's 10 m, less the limit and 0.5 m for each year, with a little to spare.
  tab = open_hedge()
  enter(tab, "Next visit in years", "7")
  expect tab.is_visible("Cut to 3.49 m")
  tab.click("Utility figures")
  enter(tab, "Clearance limit m", "2")
  expect tab.is_visible("Cut to 4.49 m")
}

test "a frosty survey and a fault's heat both reach the verdict" {
  // By the shallow-curve formula, sag² is 1 + 0.027 × 220, so the sag is 2.63 m and a little.
  tab = open_hedge()
  enter(tab, "Wire was at °C", "-20")
  tab.click("Utility figures")
  enter(tab, "Temperature in Cold", "200")
  expect first_row(tab, [:year, :clearance]) == "Year 1, 3.36 m"
}

test "a number that's out of range or isn't one changes nothing, and its range shows" {
  tab = open_hedge()
  expect not tab.is_visible("10 to 300, to the centimeter")
  for typed in ["5", "", "sixty", "55.125"] { enter(tab, "Span length m", typed) }
  expect tab.is_visible("10 to 300, to the centimeter")
  expect first_row(tab, [:year, :clearance]) == "Year 3, 4.00 m" and tab.is_disabled("Undo")
}

test "measurements that fit no wire say why, until they're mended" {
  tab = open_hedge()
  enter(tab, "Span length m", "25")
  expect tab.has_text(
    css(".warnings"),
    "No wire fits. The measured point has to be between the poles",
  )
  enter(tab, "From pole A m", "5")
  expect tab.has_text(css(".warnings"), "near a pole")
  enter(tab, "From pole A m", "12")
  expect not tab.has_text(css(".warnings"), "pole")
}

test "the utility's figures decide the clearance and the referral" {
  tab = open_hedge()
  enter(tab, "Wire was at °C", "0")
  tab.click("Utility figures")
  tab.click("Remove Iced")
  expect first_row(tab, [:year, :clearance]) == "Year 5, 5.00 m"
    and tab.has_text(css(".warnings"), "No condition is hotter")

  // sag² is 1 + 3/8 × 60² × 25e-6 × 100, so the sag is 2.09 m.
  tab.click("Add a condition")
  enter(tab, "Name of condition 2", "Hot")
  enter(tab, "Temperature in Hot", "100")
  enter(tab, "Expansion × 10⁻⁶ / °C", "25")
  expect first_row(tab, [:year, :clearance]) == "Year 2, 3.90 m"
    and tab.count(css(".warnings p")) == 0
  enter(tab, "Extra sag in Hot", "0.5")
  enter(tab, "Clearance limit m", "3.5")
  expect first_row(tab, [:year, :clearance]) == "Now, 3.40 m" and tab.is_visible("Refer to utility")
}

test "a condition keeps its name if it's blanked" {
  tab = open_hedge()
  tab.click("Utility figures")
  enter(tab, "Name of condition 1", " ")
  expect tab.value("Name of condition 1") == "Iced"
}

test "a change can be undone and redone, and outlasts a reload" {
  tab = open_hedge()
  enter(tab, "Wire height m", "10.5")
  expect first_row(tab, [:year, :clearance]) == "Year 2, 3.50 m"
  tab.click("Undo")
  expect first_row(tab, [:year, :clearance]) == "Year 3, 4.00 m"
    and tab.value("Wire height m") == "11.00"
  tab.click("Redo")
  tab.reload()
  expect first_row(tab, [:year, :clearance]) == "Year 2, 3.50 m"
}

test "two tabs keep each other's changes, and neither can undo the other's" {
  first = open_hedge()
  second = open_tab("/")
  enter(first, "Wire height m", "10.5")
  enter(second, "Span name", "Renamed")
  expect first.value("Span name") == "Renamed"
    and first_row(second, [:year, :clearance]) == "Year 2, 3.50 m"
  expect first.is_disabled("Undo")
}

test "wherever a finger goes next, what was typed is kept" {
  set_time_limit(180s)
  (panel, field, typed) = each(("Tree", "Height m", "4.25"), ("Span", "Wire at pole A m", "12.25"))
  low = Tree { ..hedge(2, 5, 0.1), outline: box(10, 14, 1, 5) }
  tab = open_survey(survey_of([hedge(1, 6, 0.5), low]))
  tab.click("T1 Hedge 1")
  tab.click(panel)
  tab.type(field, typed)
  match each("crown", "ground", "wire", "tag", "row", "tab") {
    "crown" => finger.click(tab, at(12.0, 3.0))
    "ground" => finger.click(tab, at(45.0, 3.0))
    "wire" => finger.click(tab, at(30.0, 11.0))
    "tag" => tab.tap(css("#picture .tag[data-tree='2'] .number"))
    "row" => tab.tap("T2 Hedge 2")
    else => tab.tap("Utility figures")
  }

  tab.reload()
  tab.click("T1 Hedge 1")
  tab.click(panel)
  expect tab.value(field) == typed
}
