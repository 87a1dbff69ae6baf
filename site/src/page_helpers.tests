// Opening the page on a survey that's simple enough to work out by hand, and reading its picture.
import csv
import json
import test_tabs { BrowserTab, css, open_tab }
import ./list_helpers { listed, row_link }
import ./rules/geometry { Point }
import ./rules/helpers { box, figures, hedge, level_span, tall }
import ./rules/span { Condition, Swing }
import ./rules/survey { CalendarYear, Survey }
import ./rules/tree { Growth, Tree }

// The lowest wire is 10 m up, the limit is 3 m, and the next visit is in 4 years.
pub fn survey_of(trees: [Tree]) -> Survey {
  var survey = Survey("Test span", 2030, level_span, figures, 4)
  for tree in trees {
    id = survey.add_tree(tree.name, tree.outline, tree.growth)
    survey.update_tree(Tree { ..tree, id })
  }

  survey
}

// The same span with one condition, in which the wire is 10.38 m up. A test's clock is in 2027.
pub fn hot_survey(year: CalendarYear, trees: [Tree]) -> Survey {
  var survey = survey_of(trees)
  survey.year = year
  survey.figures.conditions = [Condition { name: "Hot", celsius: 70 }]
  survey
}

// That span this year, with a gale too, in which the wire sags by 1 m.
pub fn gale_survey(swing: Swing, trees: [Tree]) -> Survey {
  var survey = hot_survey(2027, trees)
  survey.figures.conditions.push(Condition { name: "Gale", celsius: 10, swing })
  survey
}

// On that span, T1 is due a side cut, T2 and T3 are due level cuts, and T4 can wait.
pub fn four_trees() -> List<Tree> {
  growth = Growth { up: 0.5, out: 0.2 }
  [
    tall(4),
    Tree { id: 2, name: "", outline: box(10, 16, 2, 6), growth },
    Tree { id: 3, name: "", outline: box(40, 46, 2, 6.5), growth },
    Tree { id: 4, name: "", outline: box(50, 54, 1, 3), growth: Growth { up: 0.3, out: 0.1 } },
  ]
}

pub fn open_survey(survey: Survey) -> BrowserTab {
  tab = open_tab("/")
  tab.store(:local, "survey", json.encode(survey))
  tab.reload()
  tab
}

// One tree, from 28 to 32 m along, that's 6 m high and grows 0.5 m a year.
pub fn open_hedge() -> BrowserTab { open_survey(survey_of([hedge(1, 6, 0.5)])) }

pub fn saved(tab: BrowserTab) -> Survey {
  json.decode<Survey>(tab.stored(:local, "survey") else panic("no span is saved"))
}

pub fn open_four_trees() -> BrowserTab { open_survey(hot_survey(2027, four_trees())) }

pub fn number(text: Str) -> F64 { text.to_float() else panic("{text} isn't a number") }

// The points of a path in the picture, in meters.
pub fn drawn(tab: BrowserTab, selector: Str) -> List<Point> {
  path = tab.attribute(css(selector), "d") else panic("{selector} isn't a path")
  pairs =
    path.replace("M", "L").replace("Z", "").split('L').list().filter(pair => not pair.is_empty())
  pairs.map(pair => {
    (x, y) = pair.cut(' ')
    Point { x: number(x), y: -number(y else panic("a point has two numbers")) }
  })
}

pub fn enter(tab: BrowserTab, field: Str, text: Str) {
  tab.type(field, text)
  tab.press("enter")
}

pub fn choose(tab: BrowserTab, menu: Str, item: Str) {
  tab.click(menu)
  tab.click(item)
}

pub fn select(tab: BrowserTab, title: Str) { tab.click(row_link(title)) }

pub fn set_hold(tab: BrowserTab, title: Str, reason: Str) {
  select(tab, title)
  tab.type("On hold", reason)
}

pub fn remove(tab: BrowserTab, title: Str) {
  tab.click(title)
  tab.click("Remove this tree")
}

// Returns the new tree's title.
pub fn add_spruce(tab: BrowserTab) -> Text {
  choose(tab, "Add a tree", "Spruce")
  listed(tab, :chosen_title).join(", ")
}

// What the choice holds for each of the four trees.
pub fn holds(tab: BrowserTab) -> List<Text> {
  [1, 2, 3, 4].map(id => {
    select(tab, "T{id}")
    tab.value("On hold")
  })
}

// The view from above has such a button too.
pub fn zoom_in(tab: BrowserTab) { tab.click(css(".stage > div [aria-label='Zoom in']")) }

pub fn open_file(tab: BrowserTab, name: Str, contents: [u8]) {
  tab.add_file(name, "application/json", contents)
  tab.type(css("input[type=file]"), name)
}

// Downloads the CSV, and returns its rows, with the headings first.
pub fn exported_rows(tab: BrowserTab) -> List<List<Text>> {
  choose(tab, "Export", "Work list, as CSV")
  files = tab.downloads()
  csv.rows(files[files.size - 1].text(), ',')
}

// A path's points to the nearest half meter, which is all that a test's pointer has to hit.
pub fn roughly(points: [Point]) -> List<(F64, F64)> {
  points.map(point => ((point.x * 2.0).round() / 2.0, (point.y * 2.0).round() / 2.0))
}
