import test_tabs { BrowserTab, css, wait }
import ../list_helpers { work_list }
import ../page_helpers { drawn, open_hedge, open_survey, survey_of }
import ../rules/geometry
import ../rules/helpers { hedge }
import ../rules/tree { Growth, Tree }

with test_tabs

fn moment(tab: BrowserTab) -> List<Text> { tab.texts(css(".moment > *")) }

fn wire_height(tab: BrowserTab) -> Text { geometry.bounds(drawn(tab, ".wire")).bottom.to_fixed(2) }

test "a condition moves the wire, and leaves the findings as they were" {
  tab = open_hedge()
  before = work_list(tab)
  expect tab.texts(css(".conditions small"))
    == ["10 °C · sags 1.00 m", "10 °C · sags 2.00 m", "-10 °C · sags 0.68 m"]
  expect tab.texts(css(".conditions [aria-pressed=true] b")) == ["Iced"]
  tab.click(css(".conditions b", text: "Cold"))
  expect wire_height(tab) == "11.32" and work_list(tab) == before
}

test "the slider grows the crown, which is inside from its first year on" {
  tab = open_survey(survey_of([Tree { ..hedge(1, 6, 0), growth: Growth { up: 0.5, out: 0.2 } }]))
  tab.type("Year shown", "2")
  expect moment(tab) == ["Year 2 · 2032", "No tree is inside the limit"]
  tab.type("Year shown", "5")
  expect moment(tab) == ["Year 5 · 2035", "Inside the limit: T1"]

  // The top is at 8.5 m: 1 m of it is the stroke's padding, and 1.5 m is lift.
  expect tab.attribute(css(".growth"), "stroke-width") == "2"
  expect geometry.bounds(drawn(tab, ".growth path:last-child")).top == 7.5
}

test "after trimming, a tree is clear until the visit, and a referred one is untouched" {
  tab = open_survey(survey_of([hedge(1, 6, 0.5), hedge(2, 8, 0)]))
  tab.type("Year shown", "4")
  expect moment(tab)[1] == "Inside the limit: T1, T2"
  tab.click("After trimming")
  expect moment(tab)[1] == "Inside the limit: T2"
  expect geometry.bounds(drawn(tab, ".tree[data-tree='1'] .crown")).top.to_fixed(1) == "5.0"
  tab.type("Year shown", "5")
  expect moment(tab)[1] == "Inside the limit: T1, T2"
}

test "Play lowers the wire, and then grows the trees until the visit" {
  tab = open_hedge()
  tab.click("Play")
  expect wire_height(tab) == "11.00"
  wait(1.1s)
  expect wire_height(tab) == "10.00" and moment(tab)[0] == "Year 0 · 2030"
  wait(10s)
  expect moment(tab)[0] == "Year 4 · 2034" and tab.is_visible("Play")
}

test "the slider and Stop each end the play" {
  tab = open_hedge()
  tab.click("Play")
  tab.type("Year shown", "2")
  wait(10s)
  expect moment(tab)[0] == "Year 2 · 2032"
  tab.click("Play")
  wait(2.5s)
  tab.click("Stop")
  wait(10s)
  expect moment(tab)[0] == "Year 1 · 2031"
}
