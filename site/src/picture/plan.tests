import test_tabs { BrowserTab, css }
import ../page_helpers { choose, drawn, enter, gale_survey, open_survey }
import ../rules/geometry { Bounds }
import ../rules/helpers { box, tall, upright }
import ../rules/tree { Tree }

with test_tabs

// T1 has a side cut at 4.91 m. The others can wait.
fn open_three() -> BrowserTab {
  open_survey(gale_survey(45, [
    tall(4),
    Tree { ..tall(8), side: :right },
    upright(box(8, 12, 1, 3), 0),
  ]))
}

fn crown(tab: BrowserTab, id: Int) -> Bounds {
  geometry.bounds(drawn(tab, ".canopy[data-tree='{id}'] .foliage"))
}

test "the view from above has the poles, the widest swing, the limit, the crowns and a side cut" {
  tab = open_three()
  tab.set_printing(each(false, true))
  expect tab.texts(css("#plan .pole")) == ["A", "B"]
  expect geometry.bounds(drawn(tab, ".swing"))
    == Bounds { left: 0.0, right: 60.0, bottom: -0.707, top: 0.707 }
  expect drawn(tab, ".clearway") == drawn(tab, ".swing")
  expect tab.attribute(css(".clearway"), "stroke-width") == "6"
  expect [1, 2, 3].map(id => crown(tab, id)) == [
    Bounds { left: 26.0, right: 34.0, bottom: 4.0, top: 12.0 },
    Bounds { left: 26.0, right: 34.0, bottom: -16.0, top: -8.0 },
    Bounds { left: 8.0, right: 12.0, bottom: -2.0, top: 2.0 },
  ]
  expect drawn(tab, ".side-cut .line") == [Point { x: 26.0, y: 4.91 }, Point { x: 34.0, y: 4.91 }]
  expect tab.texts(css("#plan .tag")) == ["T3", "T2", "T1"]
}

test "the widest swing needn't be the one with the largest angle" {
  tab = open_three()
  tab.click("Utility figures")
  enter(tab, "Swing in Hot", "30")
  expect geometry.bounds(drawn(tab, ".swing")).top.to_fixed(2) == "0.81"
}

test "it follows the year shown, and After trimming" {
  tab = open_three()
  expect tab.count(css(".canopy.inside")) == 0 and tab.count(css(".slice")) == 1
  tab.type("Year shown", "4")
  expect tab.attribute(css(".canopy.inside[data-tree='1'] .spread"), "stroke-width") == "2.4"
  tab.click("After trimming")
  expect (crown(tab, 1).bottom, crown(tab, 1).top) == (4.91, 12.0)
  expect tab.count(css(".canopy.inside")) == 0 and tab.count(css(".slice")) == 0
}

test "choosing a crown or a tag there selects its tree, and keeps what was being typed" {
  tab = open_three()
  tab.click(css("#plan .tag[data-tree='2']"))
  tab.type("To the side m", "7.5")
  tab.finger_down(css("#plan"), 27.0, -6.0)
  tab.finger_up()
  expect tab.value("To the side m") == "4.00" and tab.is_visible("7.50 m right")
  expect tab.attribute(css(".canopy.selected"), "data-tree") == "1"
}

test "trees 50 m out on both sides are in view on a phone, and in print after zooming" {
  tab = open_survey(gale_survey(45, [tall(50), Tree { ..tall(50), side: :right }]))
  tab.resize(360, 800)
  expect not tab.overflows_horizontally(css("html"))
  for _ in 0..2 { tab.press_in("The span from above", "+") }
  if each(true, false) {
    tab.set_printing(true)
  } else {
    choose(tab, "Export", "Print the work order")
  }

  (whole, tags) =
    (tab.bounding_box(css(".plan .zoomable-frame")), tab.bounding_boxes(css("#plan .tag")))
  expect tags.size == 2
  for tag in tags {
    expect whole.y < tag.y and tag.y + tag.height < whole.y + whole.height
  }
}

test "with no wire, it has the crowns, and no limit or verdict" {
  tab = open_three()
  enter(tab, "Wire height m", "13")
  expect [".canopy", ".clearway", ".tag"].map(it => tab.count(css(it))) == [3, 0, 0]
}
