import test_tabs { BrowserTab, css }
import ../page_helpers { hot_survey, open_survey }
import ../rules/helpers { hedge, tall }
import ../rules/tree { Tree }

with test_tabs

// There are this many, and none covers any of another.
fn are_apart(tab: BrowserTab, selector: Str, count: Size) -> Bool {
  boxes = tab.bounding_boxes(css(selector))
  boxes.size == count and boxes.all(a => {
    boxes.count(
      b => a.x < b.x + b.width
        and b.x < a.x + a.width
        and a.y < b.y + b.height
        and b.y < a.y + a.height
    ) == 1
  })
}

test "the tags of trees at the same place can be read in both views, on the screen and on paper" {
  set_time_limit(120s)
  var survey = hot_survey(2027, [tall(2), Tree { ..tall(8), side: :right }, tall(2.5)])
  (width, slope) = each((1400, 0), (360, 40))
  survey.span.slope = slope
  tab = open_survey(survey)
  tab.resize(width, 900)
  for is_printing in [false, true] {
    tab.set_printing(is_printing)
    expect are_apart(tab, "#picture .tag", 3) and tab.count(css("#picture .leader")) == 2
    expect are_apart(tab, "#plan .tag", 3)
  }
}

test "so can their clearances, and one that's moved names its tree" {
  tab = open_survey(hot_survey(2027, [Tree { ..tall(8), side: :right }, tall(2)]))
  expect tab.texts(css(".dimension text")).sorted() == ["2.00 m", "T1: 8.00 m"]
  expect are_apart(tab, ".dimension text", 2)
}

// All of the trees stand at the same place, and only T5 is referred.
fn open_thicket(count: Size) -> BrowserTab {
  open_survey(hot_survey(2027, List.filled_by(count, i => hedge(i, if i == 4 { 8 } else { 2 }, 0))))
}

test "crowded tags give up their captions, sooner than overlap" {
  tab = open_thicket(9)
  expect are_apart(tab, "#picture .tag", 9) and tab.count(css(".tag .year")) == 0
}

test "where there's no room, the most urgent tag is on top" {
  set_time_limit(120s)
  (tab, picture) = (open_thicket(20), each("#picture", "#plan"))
  expect not are_apart(tab, "{picture} .tag", 20)
  expect tab.texts(css("{picture} .tag .number"))[19] == "T5"
  tab.click(css("{picture} .tag.refer .number"))
  expect tab.value("Name of T5") == "Hedge 4"
}

test "tags are drawn larger while a wide picture is printed, since it's shrunk to fit" {
  tab = open_thicket(1)
  tab.resize(1400, 900)
  for (is_printing, width) in [(true, 51.0), (false, 30.0)] {
    tab.set_printing(is_printing)
    expect tab.bounding_boxes(css(".tag rect")).map(it => it.width.is_near(width, 2.0))
      == [true, true]
    (whole, caption) = (tab.bounding_box(css("#picture")), tab.bounding_box(css(".tag .year")))
    expect caption.y + caption.height < whole.y + whole.height
  }
}
