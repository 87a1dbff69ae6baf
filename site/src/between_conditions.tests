// A crown that the wire passes through, on its way from one condition to another.
import test_tabs { css }
import ./list_helpers { listed }
import ./page_helpers { drawn, enter, exported_rows, hot_survey, open_survey }
import ./rules/geometry { Point }
import ./rules/helpers { box, upright }
import ./rules/span { Span }
import ./rules/survey { Survey }

with test_tabs

// The middle of this wire is 17 m up as measured, and 11.25 m when it's hot. T1 is between the two.
fn long_span() -> Survey {
  var survey =
    hot_survey(2027, [upright(box(148, 152, 13.5, 14.5), 0), upright(box(148, 152, 2, 9), 0)])
  survey.span = Span {
    ..survey.span,
    length: 300,
    height_a: 20,
    height_b: 20,
    measured_along: 150,
    measured_height: 17,
  }

  (survey.figures.limit, survey.figures.conditions[0].celsius) = (1, 110)
  survey
}

test "a crown between two wires has no clearance, and is referred" {
  tab = open_survey(long_span())
  expect tab.is_visible("110 °C · sags 8.75 m")
  expect listed(tab, :action) == ["Refer to utility", "Can wait"]
  expect listed(tab, :clearance_cell) == ["0.00 m Between conditions", "2.24 m Hot"]
  expect exported_rows(tab)[1][5..8].join("|") == "0.00|Between conditions|Keep crews off"
}

test "the picture and the chart agree with the list" {
  tab = open_survey(long_span())
  tab.click("T1")
  expect tab.texts(css(".dimension.inside text")) == ["0.00 m, between conditions"]
  expect drawn(tab, ".dimension.inside path").map(point => point.y) == [13.5, 13.5]
  expect tab.is_visible("Inside the limit: T1")
  expect tab.is_visible("Year 0: 0.00 m") and tab.count(css(".chart button:not(.inside)")) == 0

  // The crown is painted red wherever this is white.
  expect tab.attribute(css("#inside > g"), "fill") == "white"
  swept = drawn(tab, "#inside path:nth-child(2)")
  expect [9.0, 14.0, 18.0].map(y => geometry.encloses(swept, Point { x: 150.0, y }))
    == [false, true, false]
}

test "a crown that's beside the wire between conditions is measured across to it" {
  tab = open_survey(long_span())
  tab.click("T1")
  enter(tab, "To the side m", "0.8")
  expect listed(tab, :action) == ["Refer to utility", "Can wait"]
  expect listed(tab, :clearance_cell)[0] == "0.80 m Between conditions"
  expect tab.texts(css(".dimension.inside text")) == ["0.80 m, between conditions"]
  enter(tab, "To the side m", "1")
  expect listed(tab, :action) == ["Can wait", "Can wait"]
  enter(tab, "Grows out m/yr", "0.01")
  expect tab.is_visible("Year 1: 0.99 m") and tab.is_visible("Trim now")
}
