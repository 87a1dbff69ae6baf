import test_tabs { css }
import ../list_helpers { listed, tallies, work_list }
import ../page_helpers { enter, exported_rows, hot_survey, open_survey, survey_of }
import ../rules/helpers { box, hedge, pincer, upright }
import ../rules/span { Condition }
import ../rules/tree { Growth, Tree }

with test_tabs

test "each tree is listed once, by urgency, with its year, its clearance and its cut" {
  tab = open_survey(survey_of([
    hedge(1, 3, 0), hedge(2, 6, 0.5), hedge(3, 7.5, 0.1), hedge(4, 5, 0.3),
  ]))
  expect work_list(tab) == [
    "T3 Hedge 3 Refer to utility Now 2030 2.50 m Iced Keep crews off Cut line at 6.59 m, for the utility",
    "T2 Hedge 2 Trim now Year 3 2033 4.00 m Iced Cut to 4.99 m Level, from the ground under its middle: 1.01 m off, 20% of the crown",
    "T4 Hedge 4 Can wait Year 7 2037 5.00 m Iced No cut Clear until the visit",
    "T1 Hedge 1 Can wait Not in 50 years 7.00 m Iced No cut Clear until the visit",
  ]
  expect tallies(tab) == ["1 to refer", "1 to trim", "2 can wait"]
  expect tab.is_visible("Keeping 3.00 m from the wire until the visit in 2034")
}

test "a limb over the wire names the cold condition, and has no crown left to keep" {
  limb = Tree {
    ..hedge(1, 5, 0),
    outline: box(29.9, 30.1, 15, 16),
    growth: Growth { up: 0.3, out: 0.3 },
  }

  expect work_list(open_survey(survey_of([limb]))) == [
    "T1 Hedge 1 Trim now Year 3 2033 3.67 m Cold Consider removal The whole crown is above its line Over the wire: check the trunk",
  ]
}

test "on a slope, the order is for a level cut" {
  flat = Tree {
    ..hedge(1, 5, 0),
    outline: box(26, 34, 2, 6.5),
    growth: Growth { up: 0.5, out: 0.1 },
  }

  var survey = survey_of([flat])
  survey.span.slope = 10
  survey.figures.conditions = [Condition { name: "Hot", celsius: 70 }]
  expect listed(open_survey(survey), :order_cell)
    == ["Cut to 4.98 m Level, from the ground under its middle: 1.92 m off, 34% of the crown"]
}

// By its first year inside, the pincer is nearest to the iced wire, and the hedge touches them all.
test "the condition beside the survey's clearance is the worst at the survey" {
  tab = open_survey(survey_of([pincer(), hedge(2, 6.9, 5)]))
  expect listed(tab, :clearance_cell) == ["3.10 m Iced", "3.67 m Cold"]
}

test "ice lowers a wire that was measured warm, onto a tree that's then referred" {
  var survey = hot_survey(2027, [upright(box(28, 32, 2, 7.6), 0)])
  survey.span.measured_celsius = 40
  survey.figures.conditions = [Condition { name: "Ice", celsius: 0, extra_sag: 0.6 }]
  tab = open_survey(survey)
  expect work_list(tab)[0].starts_with("T1 Refer to utility Now 2027 2.80 m Ice Keep crews off")
  expect tab.is_visible("0 °C · sags 1.60 m")
  tab.click("Utility figures")
  expect tab.has_text(css(".editor"), "the wire at that temperature, or the wire as measured")
  enter(tab, "Extra sag in Ice", "0")
  expect tab.is_visible("0 °C · sags 0.00 m")
}

test "a referral gives the height of its cut line, and a tree that can wait gives none" {
  expect work_list(open_survey(hot_survey(2027, [upright(box(27, 33, 2, 8), 0.1)]))) == [
    "T1 Refer to utility Now 2027 2.38 m Hot Keep crews off Cut line at 6.97 m, for the utility",
  ]

  // A level line would be below the top of this one.
  var hillside = hot_survey(2027, [upright(box(24, 36, 2, 6), 0.1)])
  hillside.span.slope = 30
  tab = open_survey(hillside)
  expect work_list(tab) == ["T1 Can wait Year 12 2039 4.10 m Hot No cut Clear until the visit"]
  expect tab.count(css(".cut .line")) == 1
}

test "the list, the CSV and the printout say which pole a crown is past" {
  crowns = [box(68, 74, 3, 16), box(-2, 4, 2, 5), box(54, 60, 2, 5)]
  tab = open_survey(hot_survey(2027, crowns.map(crown => upright(crown, 0))))
  cuts: List<Text> = [
    "No cut Clear until the visit",
    "No cut Clear until the visit Past pole A: check the next span too",
    "No cut Clear until the visit Past pole B: check the next span too",
  ]
  expect exported_rows(tab)[1..].map(row => "{row[1]}|{row[2]}|{row[8]}").sorted() == [
    "T1|Can wait|Clear until the visit. Past pole B: check the next span too",
    "T2|Can wait|Clear until the visit. Past pole A: check the next span too",
    "T3|Can wait|Clear until the visit",
  ]
  tab.set_printing(each(false, true))
  expect listed(tab, :title) == ["T3", "T2", "T1"]
  expect listed(tab, :order_cell) == cuts
}

test "a list of a hundred trees has every one, on the screen and in the printout" {
  set_time_limit(180s)
  tab = open_survey(survey_of(List.filled_by(100, i => hedge(i, 8, 0))))
  titles = List.filled_by(100, i => "T{i + 1} Hedge {i}")
  expect listed(tab, :title) == titles
  tab.set_printing(true)
  expect listed(tab, :title) == titles
}

test "a clearance lines up on the left, like the words in the other columns" {
  tab = open_survey(survey_of([hedge(1, 6, 0.5)]))
  expect tab.count(css(".work td")) == 5 and tab.count(css(".work .numeric")) == 0
}

test "an empty list says what to do" {
  expect open_survey(survey_of([]))
    .is_visible("There are no trees yet. Add or outline one in the picture.")
}

test "with no wire, no tree gets a verdict" {
  var survey = survey_of([hedge(1, 3, 0)])
  survey.span.measured_height = 13
  tab = open_survey(survey)
  expect tab.is_visible("No tree can be called clear until a wire fits the measurements.")
  expect tab.count(css(".verdict")) == 0 and tab.count(css(".crown")) == 1
}
