// A press acts on what it landed on, though an entry that it ends may move everything.
import test_tabs { BrowserTab, css, open_tab }
import ./page_helpers {
  enter, hot_survey, on_screen, open_four_trees, open_survey, saved, select, verdict,
}
import ./rules/geometry { Point }
import ./rules/helpers { box }
import ./rules/tree { Growth, Tree }

with test_tabs

// These go by the window's pixels, since a hand doesn't follow what moves under it.
type Pointer = mouse | finger

fn in_page(tab: BrowserTab, at: Point) -> Point {
  page = tab.bounding_box(css("html"))
  Point { x: at.x - page.x, y: at.y - page.y }
}

fn Pointer.move(self, tab: BrowserTab, to: Point) {
  at = in_page(tab, to)
  match self {
    :mouse => tab.point_at(css("html"), at.x, at.y)
    :finger => tab.finger_move(css("html"), at.x, at.y)
  }
}

fn Pointer.press(self, tab: BrowserTab, on: Point) {
  if self == :finger {
    at = in_page(tab, on)
    return tab.finger_down(css("html"), at.x, at.y)
  }

  @move(tab, on)
  tab.pointer_down()
}

fn Pointer.lift(self, tab: BrowserTab) {
  if self == :finger { tab.finger_up() } else { tab.pointer_up() }
}

fn Pointer.drag_down(self, tab: BrowserTab, from: Point, pixels: F64) {
  @press(tab, from)
  for share in [0.5, 1.0] { @move(tab, Point { ..from, y: from.y + share * pixels }) }
  @lift(tab)
}

fn middle_of(tab: BrowserTab, target: Str) -> Point {
  box = tab.bounding_box(target)
  Point { x: box.x + box.width / 2.0, y: box.y + box.height / 2.0 }
}

test "the wire goes down as far as it's dragged, though the span's length was just typed" {
  tree = Tree { id: 1, name: "", outline: box(27, 33, 2, 7), growth: Growth { up: 0.5, out: 0.2 } }
  tab = open_survey(hot_survey(2027, [tree]))
  tab.resize(1440, 1400)
  tab.type("Span length m", "80")
  each(Pointer.mouse, Pointer.finger).drag_down(tab, on_screen(tab, 24.0, 11.04), 12.0)
  span = saved(tab).span
  expect (span.length, span.measured_along, span.measured_height) == (80, 24, 10.45)
  expect verdict(tab) == "Now, 2.56 m"
}

test "on a phone, a drag isn't thrown by the wire starting or ceasing to fit" {
  tab = open_tab("/")
  tab.resize(390, 2000)
  if each(true, false) {
    for field in ["Wire at pole A m", "Wire at pole B m"] { enter(tab, field, "11") }
    from = middle_of(tab, "Measured point")
    Pointer.finger.drag_down(tab, from, on_screen(tab, 28.0, 10.06).y - from.y)
    expect saved(tab).span.measured_height == 9.5
  } else {
    from = middle_of(tab, "Wire's end at pole A")
    Pointer.finger.drag_down(tab, from, on_screen(tab, 0.0, 9.5).y - from.y)
    expect saved(tab).span.height_a == 9.5
  }
}

test "a click on a row chooses its tree, though the entry that it ends moves the row" {
  tab = open_four_trees()
  (pointer, width) = each((Pointer.mouse, 1440), (Pointer.finger, 390))
  tab.resize(width, 2600)
  select(tab, "T3")
  tab.type("Grows up m/yr", "0.2")
  pointer.press(tab, middle_of(tab, css(".row-link", text: "T2")))
  pointer.lift(tab)
  tab.type("On hold", "Nesting birds")
  trees = saved(tab).trees
  expect (trees[1].hold, trees[2].hold, trees[2].growth.up) == (:nesting_birds, :no, 0.2)
}
