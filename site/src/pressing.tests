// A press acts on what it landed on, though an entry that it ends may move everything.
import test_tabs { BoundingBox, BrowserTab, css, open_tab }
import ./list_helpers { first_row, row_link }
import ./page_helpers {
  drawn, enter, four_trees, hot_survey, open_four_trees, open_survey, roughly, saved, select,
  set_hold,
}
import ./pointer_helpers { Place, Pointer, at, finger, middle_of, mouse, on_screen }
import ./rules/grip { Grip, Move }
import ./rules/helpers { box }
import ./rules/span { Condition }
import ./rules/tree { Corner, Growth, Tree }

with test_tabs

test "the wire goes down as far as it's dragged, though the span's length was just typed" {
  tree = Tree { id: 1, name: "", outline: box(27, 33, 2, 7), growth: Growth { up: 0.5, out: 0.2 } }
  tab = open_survey(hot_survey(2027, [tree]))
  tab.resize(1440, 1400)
  tab.type("Span length m", "80")
  from = on_screen(tab, 24.0, 11.04)
  each(Pointer.all).drag(tab, from, Place { ..from, y: from.y + 12.0 })
  span = saved(tab).span
  expect (span.length, span.measured_along, span.measured_height) == (80, 24, 10.45)
  expect first_row(tab, [:year, :clearance]) == "Now, 2.56 m"
}

test "on a phone, a drag isn't thrown by the wire starting or ceasing to fit" {
  tab = open_tab("/")
  tab.resize(390, 2000)
  if each(true, false) {
    for field in ["Wire at pole A m", "Wire at pole B m"] { enter(tab, field, "11") }
    from = middle_of(tab, "Measured point")
    finger.drag(tab, from, Place { ..from, y: on_screen(tab, 28.0, 10.06).y })
    expect saved(tab).span.measured_height == 9.5
  } else {
    from = middle_of(tab, "Wire's end at pole A")
    finger.drag(tab, from, Place { ..from, y: on_screen(tab, 0.0, 9.5).y })
    expect saved(tab).span.height_a == 9.5
  }
}

test "a click on a row chooses its tree, though the entry that it ends moves the row" {
  tab = open_four_trees()
  (pointer, width) = each((mouse, 1440), (finger, 390))
  tab.resize(width, 2600)
  select(tab, "T3")
  tab.type("Grows up m/yr", "0.2")
  pointer.click(tab, middle_of(tab, row_link("T2")))
  tab.type("On hold", "Nesting birds")
  trees = saved(tab).trees
  expect (trees[1].hold, trees[2].hold, trees[2].growth.up) == (:nesting_birds, :no, 0.2)
}

const long_name = "Poles 14 to 15 on Mill Lane, from the ford past the old forge to the crossroads"

// Each of these rescales the picture, moves it, or moves or takes away something in the page.
table Typing | panel: Str        | field: Str            | text: Str {
  longer     | "Span"            | "Span length m"       | "80"
  misfit     | "Span"            | "Wire at pole B m"    | "9.5"
  sloping    | "Span"            | "Slope up to B %"     | "-10"
  older      | "Span"            | "Survey year"         | "2020"
  renamed    | "Span"            | "Span name"           | long_name
  wider      | "Utility figures" | "Clearance limit m"   | "12"
  relabeled  | "Utility figures" | "Name of condition 1" | long_name
  taller     | "Tree"            | "Height m"            | "30"
  spreading  | "Tree"            | "Grows out m/yr"      | "1"
}

// T2 is chosen, and the entry is typed but not ended. Every screen and pointer gets its turn.
fn start_typing(typing: Typing, turn: Int) -> (BrowserTab, Pointer) {
  tab = open_four_trees()
  tab.resize([1440, 390, 820][turn % 3], 3000)
  select(tab, "T2")
  tab.click(typing.panel)
  tab.type(typing.field, typing.text)
  (tab, Pointer.all[turn / 3 % 2])
}

fn placing(tab: BrowserTab, picture: Str) -> (BoundingBox, Text?) {
  (tab.bounding_box(css(picture)), tab.attribute(css(picture), "viewBox"))
}

type Part = wire | crosshair | end | crown | tag

test "whatever was just typed is kept, and a drag moves what it took hold of in a still picture" {
  set_time_limit(120s)
  (typing, part) = (each(Typing.all), each(Part.all))
  (tab, pointer) = start_typing(typing, Int(typing) + Int(part))
  (before, still) = (saved(tab), placing(tab, "#picture"))
  from = match part {
    :wire => on_screen(tab, 20.0, 11.11)
    :crosshair => on_screen(tab, 30.0, 11.0)
    :end => on_screen(tab, 0.0, 12.0)
    :crown => on_screen(tab, 43.0, 5.0)
    :tag => middle_of(tab, css("#picture .tag[data-tree='3'] .number"))
  }

  meter = on_screen(tab, 1.0, 0.0).x - on_screen(tab, 0.0, 0.0).x
  pointer.press(tab, from)
  var expected = saved(tab)
  expect expected != before and placing(tab, "#picture") == still
  pointer.move(tab, Place { ..from, x: from.x + 2.0 * meter, y: from.y + 3.0 * meter })
  expect placing(tab, "#picture") == still
  pointer.lift(tab)

  grip: Grip = match part {
    :wire => :wire(expected.span.point_at(20.0, 11.11))
    :crosshair => :measured_point
    :end => :end_a
    :crown | :tag => :tree(3)
  }

  grip.move(edit expected, Move { across: 2.0, up: -3.0 })
  expect saved(tab) == expected

  // The picture then catches up.
  settled = placing(tab, "#picture")
  tab.reload()
  expect placing(tab, "#picture") == settled
}

test "whatever was just typed, a press in the view from above chooses its tree, and it stays still" {
  set_time_limit(120s)
  typing = each(Typing.all)
  (tab, pointer) = start_typing(typing, Int(typing))
  (before, still) = (saved(tab), placing(tab, "#plan"))
  pointer.press(tab, middle_of(tab, css("#plan .tag[data-tree='3']")))
  expect placing(tab, "#plan") == still
  pointer.lift(tab)
  expect tab.is_visible("Name of T3") and saved(tab) != before
}

test "a corner is dragged, or an outline's is put, in the picture as it was before the entry" {
  tab = open_four_trees()
  tab.resize(1440, 1400)
  pointer = each(Pointer.all)
  select(tab, "T2")
  tab.type("Height m", "30")
  from = middle_of(tab, "Corner 3 of T2")
  pointer.drag(tab, from, Place { ..from, y: on_screen(tab, 16.0, 4.0).y })
  expect saved(tab).trees[1].outline[2] == Corner { along: 16, height: 28 }

  tab.click("Outline a crown")
  tab.click("Span")
  tab.type("Span length m", "120")
  corner = on_screen(tab, 22.0, 9.0)
  pointer.drag(tab, corner, corner)
  expect roughly(drawn(tab, ".sketch")) == [(22.0, 9.0)] and saved(tab).span.length == 120
}

test "the picture catches up after a press that only pans or zooms it" {
  tab = open_four_trees()
  tab.resize(1440, 1400)
  tab.type("Span length m", "80")
  is_zoom = each(false, true)
  button = middle_of(tab, css(".stage > div [aria-label='Zoom in']"))
  place = if is_zoom { button } else { on_screen(tab, 20.0, 4.0) }
  each(Pointer.all).drag(tab, place, place)
  (box, frame) = placing(tab, "#picture")
  expect (box.width > 1440.0) == is_zoom
  tab.reload()
  expect placing(tab, "#picture").1 == frame
}

test "whatever was just typed, a click does what it would have done after Enter" {
  set_time_limit(120s)
  typing = each(Typing.all)
  targets = [row_link("T3"), "After trimming", "Add a tree", "Utility figures"]
  i = each(0..targets.size)
  (tab, pointer) = start_typing(typing, Int(typing) + i)
  pointer.click(tab, middle_of(tab, targets[i]))
  if typing == :misfit and i == 0 {
    // There's no list after Enter.
    expect tab.is_visible("Name of T3") and tab.has_text(css(".warnings"), "No wire fits")
    return
  }

  outcome = (tab.texts(css(".page > header, main")), saved(tab))
  tab.close()
  (twin, _) = start_typing(typing, Int(typing) + i)
  twin.press("enter")
  twin.click(targets[i])
  expect outcome == (twin.texts(css(".page > header, main")), saved(twin))
}

test "a click acts on what it pressed, though another tab moves that meanwhile" {
  (tab, other) = (open_four_trees(), open_tab("/"))
  tab.resize(1440, 2000)
  pointer = each(Pointer.all)
  pointer.press(tab, middle_of(tab, row_link("T3")))
  set_hold(other, "T3", "Nesting birds")
  pointer.lift(tab)
  expect tab.value("On hold") == "nesting_birds" and tab.is_visible("Name of T3")
}

test "the picture stays still though a drag shortens a page that's scrolled to its end" {
  tab = open_survey(hot_survey(2027, four_trees() + four_trees() + four_trees()))
  tab.resize(1440, 1900)
  tab.scroll_by(css(".work"), 0.0, 2000.0)
  (still, from) = (placing(tab, "#picture"), on_screen(tab, 0.0, 12.0))
  mouse.press(tab, from)
  mouse.move(tab, on_screen(tab, 0.0, 9.0))
  expect tab.has_text(css(".warnings"), "No wire fits") and placing(tab, "#picture") == still
}

test "the tap that closes an outline doesn't also press what then moves under it" {
  tab = open_tab("/")
  tab.resize(390, 2000)
  tab.click("Outline a crown")
  y = each(12.0, 16.0, 20.0)
  for (x, up) in [(40.0, y), (46.0, y), (43.0, y + 4.0), (40.0, y)] { finger.click(tab, at(x, up)) }
  expect tab.is_visible("Name of T7") and tab.count(css("[aria-expanded=true], .pad")) == 0
  expect tab.texts(css(".conditions [aria-pressed=true] b")) == ["Hot afternoon, full load"]
}

test "a tap that ends an entry doesn't also set the slider that then moves under it" {
  var survey = hot_survey(2027, [])
  survey.figures.conditions = List.filled(6, Condition { name: long_name, celsius: 70 })
  tab = open_survey(survey)
  tab.resize(390, 2000)
  slider = middle_of(tab, "Year shown")
  enter(tab, "Wire height m", "13")
  from = middle_of(tab, "Year shown")
  tab.click("Undo")
  tab.type("Wire height m", "13")
  expect from.y < slider.y - 150.0
  finger.click(tab, from)
  expect tab.value("Year shown") == "0" and saved(tab).span.measured_height == 13
}

test "a tree is removed after what was typed for it is kept, so one Undo brings both back" {
  tab = open_survey(hot_survey(2027, [four_trees()[1]]))
  (pointer, width) = each((mouse, 1440), (finger, 390))
  tab.resize(width, 2600)
  select(tab, "T1")
  tab.type("Grows out m/yr", "1")
  pointer.click(tab, middle_of(tab, "Remove this tree"))
  expect saved(tab).trees.is_empty()
  tab.click("Undo")
  expect saved(tab).trees.map(tree => tree.growth.out) == [1]
}

test "a condition is removed after what was typed for another is kept" {
  var survey = hot_survey(2027, [])
  survey.figures.conditions.extend([
    Condition { name: "Ice", celsius: 0, extra_sag: 0.5 },
    Condition { name: "Gale", celsius: 10, swing: 45 },
  ])
  tab = open_survey(survey)
  (pointer, width) = each((mouse, 1440), (finger, 390))
  tab.resize(width, 2600)
  tab.click("Utility figures")
  tab.type("Temperature in Hot", "5")
  pointer.click(tab, middle_of(tab, "Remove Ice"))
  expect saved(tab).figures.conditions.map(it => "{it.name} {it.celsius}") == ["Hot 5", "Gale 10"]
}
