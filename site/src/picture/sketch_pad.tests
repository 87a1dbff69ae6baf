import random { Rng }
import test_tabs { BrowserTab, css }
import ../list_helpers { first_row, listed }
import ../page_helpers { drawn, hot_survey, open_four_trees, open_survey, roughly, saved, set_hold }
import ../pointer_helpers { Pointer, at, finger, mouse }
import ../rules/plain_search

with test_tabs

fn start_outline(width: Int = 1280) -> BrowserTab {
  tab = open_survey(hot_survey(2027, []))
  tab.resize(width, 900)
  tab.click("Outline a crown")
  tab
}

fn put_corners(tab: BrowserTab, pointer: Pointer, corners: [(F64, F64)]) {
  for (x, y) in corners { pointer.click(tab, at(x, y)) }
}

const triangle = [(26.0, 2.0), (34.0, 2.0), (30.0, 8.0)]

test "clicking the corners and then the first again makes a tree, which is judged at once" {
  tab = start_outline()
  put_corners(tab, mouse, triangle)
  put_corners(tab, mouse, triangle[..1])
  expect roughly(drawn(tab, ".crown")) == triangle
  expect listed(tab, :action) == ["Refer to utility"]
  expect tab.value("Name of T1") == "New tree" and tab.is_visible("Outline a crown")
}

test "tracing round a crown makes a tree" {
  tab = start_outline()
  mouse.press(tab, at(10.0, 2.0))
  for (x, y) in [(14.0, 2.0), (14.0, 5.0), (10.0, 5.0), (10.0, 2.4)] { mouse.move(tab, at(x, y)) }
  mouse.lift(tab)
  expect roughly(drawn(tab, ".crown"))
    == [(10.0, 2.0), (14.0, 2.0), (14.0, 5.0), (10.0, 5.0), (10.0, 2.5)]
}

test "too few corners are refused, and a wrong one can be taken back" {
  tab = start_outline()
  put_corners(tab, mouse, triangle[..2])
  tab.click("Finish the outline")
  expect tab.is_visible("An outline needs at least three corners, with some room between them.")
  put_corners(tab, mouse, [(40.0, 9.0)])
  tab.press("ctrl+z")
  put_corners(tab, mouse, triangle[2..])
  tab.click("Finish the outline")
  expect roughly(drawn(tab, ".crown")) == triangle
}

test "Escape drops an outline, and the next one starts afresh" {
  tab = start_outline()
  put_corners(tab, mouse, triangle)
  expect drawn(tab, ".sketch").size == 3
  tab.press("escape")
  tab.click("Outline a crown")
  expect drawn(tab, ".sketch").is_empty() and tab.count(css(".crown")) == 0
}

test "on a phone, a treetop is kept though it's near the corner before it" {
  tab = start_outline(width: 390)
  put_corners(tab, finger, [
    (27.0, 3.0), (27.0, 6.5), (30.0, 7.0), (30.3, 8.0), (33.0, 6.5), (33.0, 3.0),
  ])
  tab.tap("Finish the outline")
  expect drawn(tab, ".crown").size == 6 and first_row(tab, [:year, :clearance]) == "Now, 2.38 m"
}

test "a treetop is kept though it's the tap that closes the outline" {
  tab = start_outline(width: 390)
  put_corners(tab, finger, [(28.7, 6.5), (27.0, 3.0), (33.0, 3.0), (31.5, 6.5), (30.0, 8.0)])
  expect drawn(tab, ".crown").size == 5 and first_row(tab, [:year, :clearance]) == "Now, 2.38 m"
}

test "a treetop is kept though it's where a trace is let go" {
  tab = start_outline(width: 390)
  mouse.press(tab, at(28.7, 6.5))
  for (x, y) in [(27.0, 3.0), (33.0, 3.0), (30.3, 7.2), (30.0, 8.0)] { mouse.move(tab, at(x, y)) }
  mouse.lift(tab)
  expect first_row(tab, [:year, :clearance]) == "Now, 2.38 m"
}

test "a treetop is kept though the outline is closed by a double-click on it" {
  tab = start_outline(width: 1440)
  put_corners(tab, mouse, [(30.0, 8.0), (33.0, 6.5), (33.0, 3.0), (27.0, 3.0), (27.0, 6.5)])
  mouse.move(tab, at(30.0, 8.0))
  tab.double_click(css("#picture"))
  expect drawn(tab, ".crown").size == 5 and first_row(tab, [:year, :clearance]) == "Now, 2.38 m"
}

test "a crown that's all near its first corner isn't closed before its last" {
  tab = start_outline(width: 390)
  put_corners(tab, finger, [(30.0, 6.5), (31.0, 6.5), (31.0, 7.5), (30.5, 7.5), (30.0, 8.0)])
  tab.tap("Finish the outline")
  expect drawn(tab, ".crown").size == 5 and first_row(tab, [:year, :clearance]) == "Now, 2.38 m"
}

test "a tap that slips a little is one corner, and quick taps don't zoom the picture" {
  tab = start_outline(width: 390)
  before = tab.bounding_box(css("#picture"))
  for x in [30.0, 30.2] {
    finger.press(tab, at(x, 7.0))
    finger.move(tab, at(x, 7.5))
    finger.lift(tab)
  }

  tab.double_click(css("#picture"))
  expect drawn(tab, ".sketch").size == 4 and tab.bounding_box(css("#picture")) == before
}

// T3 has just been put on hold, and the last of the outline's four corners is a mistake.
fn outline_after_a_hold() -> BrowserTab {
  tab = open_four_trees()
  tab.resize(390, 900)
  set_hold(tab, "T3", "Nesting birds")
  tab.tap("Outline a crown")
  put_corners(tab, finger, [(18.0, 2.0), (24.0, 2.0), (24.0, 6.0), (21.0, 10.0)])
  tab
}

test "during an outline, the Undo button takes back a corner, and not the hold before it" {
  tab = outline_after_a_hold()
  tab.tap("Undo")
  tab.tap("Finish the outline")
  expect roughly(drawn(tab, ".tree[data-tree='5'] .crown"))
    == [(18.0, 2.0), (24.0, 2.0), (24.0, 6.0)]
  expect tab.is_visible("Do not cut")
  tab.tap("Undo")
  expect saved(tab).trees.size == 4 and tab.is_visible("Do not cut")
  tab.tap("Undo")
  expect not tab.is_visible("Do not cut") and tab.is_visible("Cut to 5.55 m")
}

test "with no corner left, it does nothing" {
  tab = outline_after_a_hold()
  for _ in 0..6 { tab.tap("Undo") }
  expect drawn(tab, ".sketch").is_empty()
  tab.tap("Cancel")
  expect tab.is_visible("Do not cut")
}

test "during an outline, no way to undo or redo changes the span, or what they do afterward" {
  set_time_limit(120s)
  var rng = random.new(each(0..6))
  tab = open_four_trees()

  // There may be nothing to undo, or to redo.
  for title in ["T2", "T3"][..rng.below(3)] { set_hold(tab, title, "Nesting birds") }
  if rng.chance(0.7) { tab.press_in("Outline a crown", "ctrl+z") }
  (before, could) = (saved(tab), ["Undo", "Redo"].map(button => tab.is_enabled(button)))
  tab.click("Outline a crown")
  var corners = 0
  for i in 0..10 {
    step = ["corner", "corner", "Undo", "Redo", "ctrl+z", "ctrl+shift+z"][rng.below(6)]
    match step {
      "corner" => finger.click(tab, at(10.0 + 4.0 * F64(i), 5.0))
      "Undo" => tab.tap("Undo")
      "Redo" => if tab.is_enabled("Redo") { tab.tap("Redo") }
      else => tab.press(step)
    }

    if step == "corner" { corners += 1 }
    if step is "Undo" | "ctrl+z" { corners = max(corners - 1, 0) }
    expect saved(tab) == before and drawn(tab, ".sketch").size == corners
  }

  tab.click("Cancel")
  expect ["Undo", "Redo"].map(button => tab.is_enabled(button)) == could
}

// One of nine places that are 3 m apart, missed by a little or a lot. So points are often together.
fn any_spot(edit rng: Rng) -> (F64, F64) {
  miss = [0.0, 0.2, 1.2][rng.below(3)]
  (
    27.0 + F64(3 * rng.below(3)) + miss * (2.0 * rng.float() - 1.0),
    2.0 + F64(3 * rng.below(3)) + miss * (2.0 * rng.float() - 1.0),
  )
}

// Each run takes seconds in Chromium, so the outlines come from a few seeds.
test "every point that's clicked or tapped, and not taken back, is in the crown that's saved" {
  set_time_limit(120s)
  var rng = random.new(each(0..16))
  tab = start_outline(width: [320, 390, 820, 1440][rng.below(4)])
  var kept: List<(F64, F64)> = [(27.0, 2.0), (33.0, 2.0), (30.0, 5.0)]
  put_corners(tab, mouse, kept)
  for _ in 0..10 {
    (x, y) = any_spot(edit rng)
    match rng.below(7) {
      0 | 1 => mouse.click(tab, at(x, y))
      2 | 3 | 4 => finger.click(tab, at(x, y))
      5 => {
        mouse.move(tab, at(x, y))
        tab.double_click(css("#picture"))
        kept.push((x, y))
      }
      else => {
        tab.press("ctrl+z")
        _ = kept.pop()
        continue
      }
    }

    kept.push((x, y))
    if tab.count(css(".pad")) == 0 { break }
  }

  if tab.count(css(".pad")) == 1 { tab.click("Finish the outline") }
  tab.reload()
  crown = drawn(tab, ".crown")
  for (x, y) in kept { expect plain_search.distance_from(crown, x, y) <= 0.01 }
}
