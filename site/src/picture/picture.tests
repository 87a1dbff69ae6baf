import test_tabs { BrowserTab, css, open_tab }
import ../list_helpers { work_list }
import ../page_helpers {
  choose, drawn, enter, gale_survey, hot_survey, open_hedge, open_survey, roughly, survey_of,
  zoom_in,
}
import ../rules/geometry { Bounds, Point }
import ../rules/helpers { box, hedge, pincer, tall, upright }
import ../rules/tree { Growth, Tree }

with test_tabs

test "the picture has the measured wire, the lowest wire, the limit and the crown" {
  tab = open_hedge()
  expect drawn(tab, ".measured")[28] == Point { x: 30.0, y: 11.0 }
  expect geometry.bounds(drawn(tab, ".wire"))
    == Bounds { left: 0.0, right: 60.0, bottom: 10.0, top: 12.0 }
  expect tab.attribute(css(".zone"), "stroke-width") == "6"
  expect tab.count(css(".zone path")) == 3
  expect geometry.bounds(drawn(tab, ".crown"))
    == Bounds { left: 28.0, right: 32.0, bottom: 1.0, top: 6.0 }
}

test "every tree has a cut line for its own growth, and only those that are due have an offcut" {
  tab = open_survey(survey_of([hedge(1, 4, 0.25), hedge(2, 6, 0.5), hedge(3, 8, 0)]))
  heights = [1, 2, 3].map(id => geometry.bounds(drawn(tab, ".cut[data-tree='{id}'] .line")).bottom)
  expect heights.map(height => height.to_fixed(1)) == ["6.0", "5.0", "7.0"]
  expect [1, 2, 3].map(id => tab.count(css(".offcut[data-tree='{id}']"))) == [0, 1, 1]
  expect tab.texts(css(".tag .year")) == ["Year 13", "Year 3", "Refer now"]
}

test "a clearance is drawn to the worst wire, whichever is shown, and follows the year" {
  tab = open_hedge()
  tab.click(css(".conditions b", text: "Cold"))
  tab.type("Year shown", "3")
  expect roughly(drawn(tab, ".dimension path")).map(point => point.1) == [7.5, 10.0]
  expect tab.texts(css(".dimension.inside text")) == ["2.50 m"]
  tab.type("Year shown", "9")
  expect tab.texts(css(".dimension text")) == ["Touching"]
}

test "a clearance moves to another wire when that one becomes the worst" {
  tab = open_survey(survey_of([pincer()]))
  expect drawn(tab, ".dimension path").map(point => point.y.to_fixed(2)) == ["15.00", "11.32"]
  tab.type("Year shown", "5")
  expect drawn(tab, ".dimension path").map(point => point.y.to_fixed(2)) == ["7.50", "10.00"]
}

test "what's painted red is the grown crown, seen through the limit round every wire" {
  tab = open_hedge()
  tab.type("Year shown", "4")
  expect geometry.bounds(drawn(tab, ".intrusions path:last-child")).top == 8.0
  expect tab.attribute(css("#inside > g"), "stroke-width") == "6"
  expect geometry.bounds(drawn(tab, "#inside path:nth-child(2)")).bottom == 10.0
}

test "the offcut is the crown less what's under its line" {
  offcut = roughly(drawn(open_hedge(), ".offcut"))
  expect offcut[..4] == [(28.0, 1.0), (32.0, 1.0), (32.0, 6.0), (28.0, 6.0)]
  expect offcut[4..].any(point => point.1 == 5.0) and offcut[4..].all(point => point.1 <= 5.0)
}

test "a tree that only overlaps the wire in the picture isn't marked until it's inside the limit" {
  tab = open_survey(hot_survey(2027, [tall(4), tall(8)]))
  expect tab.count(css(".intrusions > g")) == 0 and tab.count(css(".dimension.inside")) == 0
  expect tab.is_visible("No tree is inside the limit")
  tab.type("Year shown", "4")
  expect tab.attribute(css(".intrusions > g"), "data-tree") == "1"
  expect tab.texts(css(".dimension.inside text")) == ["2.80 m"]
  tab.click("T2")
  enter(tab, "To the side m", "4.1")
  expect tab.is_visible("Inside the limit: T1, T2")
}

test "a tree with a side cut isn't drawn topped, and after trimming it's clear until the visit" {
  tab = open_survey(hot_survey(2027, [tall(4)]))
  expect tab.count(css(".cut")) == 0 and tab.count(css(".offcut")) == 0
  tab.click("After trimming")
  expect geometry.bounds(drawn(tab, ".crown")).top == 16.0
  expect tab.texts(css(".dimension text")) == ["4.20 m"]
  tab.type("Year shown", "4")
  expect tab.is_visible("No tree is inside the limit")
  tab.type("Year shown", "5")
  expect tab.is_visible("Inside the limit: T1")
}

test "the limit and a limb's clearance are drawn from where the wire rises to in wind" {
  tab = open_survey(gale_survey(60, [upright(box(28, 32, 14.2, 17), 0)]))
  expect roughly(drawn(tab, ".dimension path")).map(point => point.1) == [14.0, 11.5]
  risen = drawn(tab, "#inside .risen")
  expect [10.9, 11.1, 11.4, 11.6].map(y => geometry.encloses(risen, Point { x: 30.0, y }))
    == [false, true, true, false]
}

fn tag_places(tab: BrowserTab) -> List<(F64, F64)> {
  tab.bounding_boxes(css("#picture .tag")).map(it => (it.x.round(), it.y.round()))
}

test "a printout shows every tree's tag, however the picture was zoomed" {
  tab = open_tab("/")
  tab.set_printing(true)
  whole = tag_places(tab)
  tab.set_printing(false)
  for _ in 0..each(1, 3) { zoom_in(tab) }
  tab.set_printing(true)
  expect whole.size == 6 and tag_places(tab) == whole
}

test "the page's own way to print zooms out first" {
  tab = open_tab("/")
  whole = tag_places(tab)
  zoom_in(tab)
  expect tag_places(tab) != whole
  choose(tab, "Export", "Print the work order")
  expect tag_places(tab) == whole
}

test "the measured point's label is drawn over a crown and its handles, and larger for paper" {
  tab = open_survey(hot_survey(2027, [tall(4)]))
  tab.resize(1400, 900)
  tab.click("T1")
  for (is_printing, size) in [(false, 12.0), (true, 20.5)] {
    tab.set_printing(is_printing)
    expect tab.texts(css("#picture > :last-child .measurement"))
      == ["Measured 11.00 m high, 30.00 m from A"]
    (label, point) = (tab.bounding_box(css(".measurement")), tab.bounding_box("Measured point"))
    expect size <= label.height < 2.0 * size and label.y + label.height < point.y + 6.0
    expect (label.x + label.width / 2.0).is_near(point.x + point.width / 2.0, 1.0)
  }
}

test "all of that label is in the picture, even beside a pole and under a small limit" {
  var survey = hot_survey(2027, [])
  (survey.span.length, survey.span.measured_along) = each((60, 3), (60, 57), (20, 10))
  (survey.span.measured_height, survey.figures.limit) = (11.9, 0.5)
  tab = open_survey(survey)
  tab.resize(1400, 900)
  for is_printing in [false, true] {
    tab.set_printing(is_printing)
    (label, whole) = (tab.bounding_box(css(".measurement")), tab.bounding_box(css("#picture")))
    expect whole.x <= label.x and label.x + label.width <= whole.x + whole.width
    expect whole.y <= label.y
  }
}

test "after trimming, a tree that's up for removal has gone, but its tags, line and row stay" {
  growth = Growth { up: 0.5, out: 0.2 }
  tab = open_survey(hot_survey(2027, [
    Tree { id: 1, name: "", outline: box(27, 33, 5.8, 7), growth },
  ]))
  row = "T1 Trim now Year 1 2028 3.38 m Hot Consider removal The whole crown is above its line"
  marks = [".crown", ".canopy", ".offcut", ".dimension", ".tag", ".cut .line"]
  expect work_list(tab) == [row] and marks.map(it => tab.count(css(it))) == [1, 1, 1, 1, 2, 1]
  tab.click("After trimming")
  expect work_list(tab) == [row] and marks.map(it => tab.count(css(it))) == [0, 0, 0, 0, 2, 1]
}
