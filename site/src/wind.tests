// The wire swinging in wind.
import json
import test_tabs { BrowserTab, css }
import ./list_helpers { Part, first_row, work_list }
import ./page_helpers { choose, drawn, enter, gale_survey, hot_survey, open_file, open_survey }
import ./rules/geometry { Point }
import ./rules/helpers { box, tall, upright }
import ./rules/span { Condition }
import ./rules/tree { Aside, Growth, Outline, Rate, Tree }

with test_tabs

const outlook: List<Part> = [:action, :year_cell, :clearance_cell]

test "a gale swings the wire toward a tree beside it, on any slope" {
  set_time_limit(120s)
  var survey = gale_survey(45, [Tree { ..tall(4), side: each(:left, :right) }])
  survey.span.slope = each(0, 30)
  tab = open_survey(survey)
  expect first_row(tab, outlook) == "Trim now, Year 1 2028, 3.29 m Gale"
  enter(tab, "Survey year", "2026")
  expect first_row(tab, outlook) == "Refer to utility, Year 1 2027, 3.29 m Gale"
  expect tab.is_visible("Forecast inside the limit by 2027. Measure again")
}

test "the wire swings less near a pole" {
  tab = open_survey(hot_survey(2027, [tall(4)]))
  tab.click("Utility figures")
  enter(tab, "Swing in Hot", "45")
  expect first_row(tab, outlook) == "Refer to utility, Now 2027, 2.85 m Hot"
  expect tab.is_visible("70 °C · sags 1.62 m · swings 45°")
  tab.click("T1")
  enter(tab, "From pole A m", "4")
  expect first_row(tab, outlook) == "Trim now, Year 2 2029, 3.46 m Hot"
}

test "a tree is referred if the wire is too near part of the way through its swing" {
  tab = open_survey(hot_survey(2027, [Tree { ..upright(box(27, 33, 2, 7.9), 0), aside: 2 }]))
  tab.click("Utility figures")
  enter(tab, "Swing in Hot", "60")
  expect first_row(tab, outlook) == "Refer to utility, Now 2027, 2.94 m Hot"
  tab.click("Undo")
  expect first_row(tab, outlook) == "Can wait, Not in 50 years, 3.18 m Hot"
  expect tab.value("Swing in Hot") == "0"
}

test "a swinging wire rises toward a limb above it" {
  tab = open_survey(hot_survey(2027, [upright(box(28, 32, 14.2, 17), 0)]))
  tab.click("Utility figures")
  tab.click("Add a condition")
  enter(tab, "Name of condition 2", "Gale")
  enter(tab, "Temperature in Gale", "10")
  expect first_row(tab, outlook) == "Can wait, Not in 50 years, 3.19 m As measured"
  enter(tab, "Swing in Gale", "60")
  expect first_row(tab, outlook) == "Refer to utility, Now 2027, 2.69 m Gale"
}

test "swings are kept by a new span, last through Export, Open and a reload, and are printed" {
  tab = open_survey(gale_survey(45, [tall(4)]))
  choose(tab, "Export", "This span, to open later")
  choose(tab, "New", "An empty span")
  tab.click("Utility figures")
  expect tab.value("Swing in Gale") == "45"
  enter(tab, "Swing in Gale", "10")
  open_file(tab, "span.json", tab.downloads()[0].body)
  tab.reload()
  tab.set_printing(true)
  expect tab.has_text(css(".basis"), "Hot at 70 °C, swing 0°; Gale at 10 °C, swing 45°.")
}

test "a swing that's out of range is refused, whether typed or in a file" {
  set_time_limit(120s)
  survey = gale_survey(90, [tall(4)])
  tab = open_survey(survey)
  tab.click("Utility figures")
  bad = each("91", "-1", "4.5")
  enter(tab, "Swing in Gale", bad)
  expect tab.screen().contains("0 to 90 whole degrees of swing")
  open_file(tab, "bad.json", json.encode(survey).replace(`"swing":90`, `"swing":` + bad))
  expect tab.is_visible("bad.json isn't a span that this page saved.")
  expect first_row(tab, outlook) == "Trim now, Year 1 2028, 3.00 m Gale" and tab.is_disabled("Undo")
}

// This wire was measured at 35 °C, so it's straight in its gale, at -5 °C.
fn open_summer_span(outline: Outline, aside: Aside, out: Rate) -> BrowserTab {
  tree = Tree { id: 1, name: "", outline, growth: Growth { up: 0.3, out }, aside }
  var survey = hot_survey(2027, [tree])
  survey.span.measured_celsius = 35
  survey.figures.conditions = [
    Condition { name: "Hot", celsius: 80 },
    Condition { name: "Gale", celsius: -5, swing: 60 },
  ]
  open_survey(survey)
}

test "a cold gale swings the wire as measured, however warm that was" {
  tab = open_summer_span(box(26, 34, 3, 16), 3.4, 0.05)
  enter(tab, "Wire was at °C", each("35", "10"))
  expect first_row(tab, outlook) == "Refer to utility, Now 2027, 2.53 m Gale"
  expect tab.is_visible("Side cut line at 4.07 m, for the utility")
  swing = geometry.bounds(drawn(tab, ".swing"))
  expect (swing.bottom.to_fixed(2), swing.top.to_fixed(2)) == ("-0.87", "0.87")
  expect tab.texts(css(".conditions b")) == ["As measured", "Hot", "Gale"]
}

test "the year and the cut follow a cold gale, and not a cold day" {
  tab = open_summer_span(box(26, 34, 3, 16), 4, 0.1)
  expect first_row(tab, outlook) == "Trim now, Year 2 2029, 3.13 m Gale"
  expect work_list(tab)[0].ends_with(
    "Side cut, 4.27 m from the line Upright, measured level from under the still wire: 0.27 m off"
  )
  tab.click("Utility figures")
  enter(tab, "Swing in Gale", "0")
  expect first_row(tab, outlook) == "Can wait, Year 11 2038, 4.00 m As measured"
}

test "the limit is drawn from where a cold gale lifts the measured wire to" {
  risen = drawn(open_summer_span(box(26, 34, 3, 16), 4, 0.1), "#inside .risen:last-child")
  expect [10.9, 11.1, 11.4, 11.6].map(y => geometry.encloses(risen, Point { x: 30.0, y }))
    == [false, true, true, false]
}

test "a cold gale's own wire still counts, for a limb above it" {
  expect work_list(open_summer_span(box(26, 34, 15, 18), 1.5, 0.05))
    == ["T1 1.50 m left Can wait Year 8 2035 3.35 m Gale No cut Clear until the visit"]
}

test "a level cut allows for a cold gale, and without its swing a side cut takes less" {
  growth = Growth { up: 0.5, out: 0 }
  var survey =
    hot_survey(2027, [Tree { id: 1, name: "", outline: box(27, 33, 2, 7), growth, aside: 2 }])
  survey.span.measured_celsius = 35
  survey.figures.conditions = [Condition { name: "Gale", celsius: -5, swing: 60 }]
  tab = open_survey(survey)
  expect work_list(tab) == [
    "T1 2.00 m left Trim now Year 4 2031 4.38 m Gale Cut to 6.53 m Level, from the ground under its middle: 0.47 m off, 9% of the crown",
  ]
  tab.click("Utility figures")
  enter(tab, "Swing in Gale", "0")
  expect work_list(tab)[0].contains("4.47 m As measured Side cut, 2.24 m from the line")
}

test "a cold gale with ice swings the iced wire" {
  tab = open_summer_span(box(26, 34, 3, 16), 4.3, 0.05)
  tab.click("Utility figures")
  enter(tab, "Extra sag in Gale", "0.5")
  expect tab.is_visible("-5 °C · sags 1.50 m · swings 60°")
  swing = geometry.bounds(drawn(tab, ".swing"))
  expect (swing.bottom.to_fixed(2), swing.top.to_fixed(2)) == ("-1.30", "1.30")
  expect work_list(tab) == [
    "T1 4.30 m left Trim now Year 1 2028 3.00 m Gale Side cut, 4.50 m from the line Upright, measured level from under the still wire: 0.20 m off",
  ]
}
