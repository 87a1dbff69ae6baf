import test_tabs { css, open_tab }
import ./list_helpers { listed, tallies, work_list }
import ./page_helpers { choose, enter, open_survey, survey_of }
import ./rules/helpers { box, hedge }
import ./rules/meters { Meters }
import ./rules/span { Condition, Span }
import ./rules/tree { Growth, Tree }

with test_tabs

test "a first visit shows the example, with a tree for each kind of action" {
  tab = open_tab("/")
  expect listed(tab, :title)
    == ["T3 Oak", "T4 Poplar", "T2 Maple", "T6 Oak", "T1 Spruce", "T5 Hawthorn"]
  expect tallies(tab) == ["1 to refer", "3 to trim", "2 can wait"]

  // A separate program, which measured the catenary's length by summing, gave these three.
  clearances = [3, 4, 1].flat_map(id => tab.texts(css(".dimension[data-tree='{id}'] text")))
  expect clearances == ["2.12 m", "3.69 m", "4.91 m"]
  expect work_list(tab)
    .any(row => row.starts_with("T6 Oak 3.20 m left Trim now") and row.contains("Gale Side cut, "))
  expect tab.count(css(".side-cut")) == 1
}

test "README.md's example gives the order that it shows" {
  tab = open_tab("/")
  choose(tab, "New", "An empty span")
  enter(tab, "Span length m", "60")
  enter(tab, "From pole A m", "30")
  enter(tab, "Wire was at °C", "10")
  kept = ["Wire at pole A m", "Wire at pole B m", "Wire height m", "Next visit in years"]
  expect kept.map(field => tab.value(field)) == ["12.00", "12.00", "11.00", "4"]

  tab.click("Utility figures")
  enter(tab, "Clearance limit m", "3")
  enter(tab, "Expansion × 10⁻⁶ / °C", "20")
  enter(tab, "Temperature in Hot afternoon, full load", "70")
  for name in ["Ice storm", "Winter night", "Gale"] { tab.click("Remove {name}") }

  choose(tab, "Add a tree", "Maple")
  enter(tab, "Height m", "6.5")
  expect (tab.value("From pole A m"), tab.value("Grows up m/yr")) == ("30.00", "0.50")
  expect work_list(tab) == [
    "T1 Maple Trim now Year 2 2029 3.88 m Hot afternoon, full load Cut to 5.37 m Level, from the ground under its middle: 1.13 m off, 19% of the crown",
  ]
}

test "every panel fits a phone" {
  tab = open_tab("/")
  tab.resize(360, 740)
  for target in ["Utility figures", "T3 Oak", "Span", "Outline a crown"] {
    tab.click(target)
    expect not tab.overflows_horizontally(css("html"))
  }
}

test "on a phone, a condition's name and a growth rate have room to be read" {
  tab = open_tab("/")
  tab.resize(360, 740)
  for (panel, field) in [("Utility figures", "Name of condition 1"), ("T3 Oak", "Grows up m/yr")] {
    tab.click(panel)
    expect not tab.overflows_horizontally(field)
  }
}

test "a long span of forty trees has a row and a cut line for each" {
  var survey = survey_of(List.filled_by(40, i => {
    Tree {
      ..hedge(i, 5, 0.2),
      outline: box(Meters.units(i * 700), Meters.units(i * 700 + 500), 1, 5),
    }
  }))

  survey.span = Span { ..survey.span, length: 300, measured_along: 150, measured_height: 9 }
  tab = open_survey(survey)
  expect work_list(tab).size == 40 and tab.count(css(".cut")) == 40
}

test "the most extreme figures still give a verdict" {
  far = Tree { ..hedge(1, 5, 0), outline: box(399, 400, 0, 80), growth: Growth { up: 5, out: 5 } }
  speck = Tree { ..hedge(2, 5, 0), outline: box(-100, -100, 0, 0) }
  var survey = survey_of([far, speck])
  survey.span = Span {
    ..survey.span,
    length: 10,
    slope: -40,
    measured_along: 5,
    measured_height: 9.6,
  }

  survey.figures.conditions = [Condition { name: "Furnace", celsius: 250, extra_sag: 5 }]
  tab = open_survey(survey)
  tab.click("T2 Hedge 2")
  tab.type("Year shown", "12")
  expect listed(tab, :action) == ["Can wait", "Can wait"]
}

test "random use never breaks the page" {
  set_time_limit(180s)
  open_tab("/").run_random_steps(120)
}
