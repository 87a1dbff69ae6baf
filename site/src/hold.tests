// Trees that have to be left alone.
import test_tabs { BrowserTab, css }
import ./list_helpers { listed, tallies, work_list }
import ./page_helpers {
  choose, drawn, enter, exported_rows, four_trees, holds, hot_survey, open_file, open_four_trees,
  open_survey, select, set_hold,
}
import ./rules/geometry
import ./rules/helpers { box, tall }
import ./rules/tree { Tree }

with test_tabs

test "a hold is chosen from three reasons, is undone like any change, and isn't on a new tree" {
  tab = open_four_trees()
  set_hold(tab, "T3", "Owner refused")
  expect tab.texts(css("label:last-child option"))
    == ["No", "Owner refused", "Nesting birds", "Protected tree"]
  tab.click("Undo")
  expect tab.value("On hold") == "no"
  tab.click("Redo")
  expect holds(tab) == ["no", "no", "owner_refused", "no"]
  select(tab, "T3")
  choose(tab, "Add a tree", "Oak")
  expect tab.value("Name of T5") == "Oak" and tab.value("On hold") == "no"
}

test "a hold and its reason last through a reload, and through Export and Open" {
  tab = open_four_trees()
  set_hold(tab, "T1", "Nesting birds")
  set_hold(tab, "T3", "Owner refused")
  set_hold(tab, "T4", "Protected tree")
  tab.reload()
  expect holds(tab) == ["nesting_birds", "no", "owner_refused", "protected_tree"]
  choose(tab, "Export", "This span, to open later")
  choose(tab, "New", "An empty span")
  open_file(tab, "span.json", tab.downloads()[0].body)
  expect holds(tab) == ["nesting_birds", "no", "owner_refused", "protected_tree"]
}

test "a file with any other reason is refused, and the open span stays" {
  tab = open_four_trees()
  set_hold(tab, "T3", "Owner refused")
  (before, saved) = (work_list(tab), tab.stored(:local, "survey") else panic("it was saved"))
  bad = each(`"bats"`, `""`, "null", "1")
  open_file(tab, "bad.json", saved.replace(`"owner_refused"`, bad))
  expect tab.is_visible("bad.json isn't a span that this page saved.")
  expect work_list(tab) == before and tab.stored(:local, "survey") == saved
}

test "a tree on hold goes last with no cut, and lifting the hold gives its order back" {
  tab = open_four_trees()
  before = work_list(tab)
  set_hold(tab, "T3", "Owner refused")
  expect listed(tab, :title) == ["T2", "T1", "T4", "T3"]
  expect work_list(tab)
    == before[1..] + ["T3 On hold Year 3 2030 4.05 m Hot Do not cut Owner refused"]
  expect tallies(tab) == ["0 to refer", "2 to trim", "1 can wait", "1 on hold"]
  match each("choose", "button", "key") {
    "choose" => tab.type("On hold", "No")
    "button" => tab.click("Undo")
    else => tab.press("ctrl+z")
  }

  expect work_list(tab) == before and before[0].contains("4.05 m Hot Cut to 5.55 m")
  expect tallies(tab) == ["0 to refer", "3 to trim", "1 can wait"]
}

test "holds keep the usual order, and neither the screen, the printout nor the CSV has their cuts" {
  tab = open_four_trees()
  expect tab.screen().contains("4.20") and tab.screen().contains("5.55")
  set_hold(tab, "T4", "Protected tree")
  set_hold(tab, "T1", "Nesting birds")
  set_hold(tab, "T3", "Owner refused")
  expect exported_rows(tab)[2..].map(row => row[1..].join("|")) == [
    "T3|On hold|Year 3|2030|4.05|Hot|Do not cut|Owner refused||0.00",
    "T1|On hold|Year 4|2031|4.00|As measured|Do not cut|Nesting birds|Left|4.00",
    "T4|On hold|Year 17|2044|8.07|Hot|Do not cut|Protected tree||0.00",
  ]
  for is_printing in [false, true] {
    tab.set_printing(is_printing)
    expect listed(tab, :title) == ["T2", "T3", "T1", "T4"]
    expect tallies(tab) == ["0 to refer", "1 to trim", "0 can wait", "3 on hold"]
    expect work_list(tab)[2]
      == "T1 4.00 m left On hold Year 4 2031 4.00 m As measured Do not cut Nesting birds"
    expect not tab.screen().contains("4.20") and not tab.screen().contains("5.55")
  }
}

test "a tree on hold keeps its note about the next span" {
  trees = four_trees()
  tab = open_survey(hot_survey(2027, trees + [Tree { ..trees[1], outline: box(57, 63, 2, 7.5) }]))
  expect work_list(tab)
    .any(it => it.starts_with("T5 Trim now Year 3 2030 4.17 m Hot Cut to 6.66 m"))
  set_hold(tab, "T5", "Nesting birds")
  expect work_list(tab)[4]
    == "T5 On hold Year 3 2030 4.17 m Hot Do not cut Nesting birds Past pole B: check the next span too"
  expect exported_rows(tab)[5][8] == "Nesting birds. Past pole B: check the next span too"
}

test "a tree that's changed while it's on hold stays so, and then has its new order" {
  tab = open_four_trees()
  set_hold(tab, "T3", "Owner refused")
  enter(tab, "Grows up m/yr", "0.2")
  expect work_list(tab)[3] == "T3 On hold Year 6 2033 4.05 m Hot Do not cut Owner refused"
  tab.type("On hold", "No")
  expect listed(tab, :title) == ["T2", "T1", "T3", "T4"]
  expect work_list(tab)[2] == "T3 Can wait Year 6 2033 4.05 m Hot No cut Clear until the visit"
}

test "a tree on hold that's already inside the limit is still referred, with no cut line" {
  tab = open_survey(hot_survey(2027, four_trees() + [tall(each(0, 2))]))
  before = work_list(tab)
  expect before[0].ends_with(" m, for the utility")
  set_hold(tab, "T5", "Nesting birds")
  row = exported_rows(tab)[1]
  expect row[1..4].join("|") == "T5|Refer to utility|Now"
  expect row[7..9].join("|") == "Keep crews off|On hold: Nesting birds. Do not cut"
  expect work_list(tab)[0].ends_with("Keep crews off On hold: Nesting birds. Do not cut")
  expect tallies(tab) == ["1 to refer", "3 to trim", "1 can wait"]
  tab.type("On hold", "No")
  expect work_list(tab) == before
}

test "so is one that has grown inside since the survey" {
  tab = open_survey(hot_survey(2025, four_trees()))
  set_hold(tab, "T3", "Owner refused")
  expect work_list(tab)[3].starts_with("T3 On hold Year 3 2028")
  tab.click("Span")
  enter(tab, "Survey year", "2024")
  expect work_list(tab)[0]
    == "T3 Refer to utility Year 3 2027 4.05 m Hot Keep crews off On hold: Owner refused. Do not cut. Forecast inside the limit by 2027. Measure again"
}

test "holds fit a phone, and the choice has room for its reason" {
  tab = open_four_trees()
  tab.resize(each(360, 1400), 740)
  set_hold(tab, "T1", "Protected tree")
  set_hold(tab, "T3", "Owner refused")
  expect not tab.overflows_horizontally(css("html"))

  // A select cuts its words short without overflowing, and these need about 150 pixels.
  expect tab.bounding_box("On hold").width > 180.0
}

fn open_with_two_holds() -> BrowserTab {
  tab = open_four_trees()
  set_hold(tab, "T1", "Nesting birds")
  set_hold(tab, "T3", "Owner refused")
  tab
}

test "a tree on hold has a gray tag in both views, and its cut line with nothing shaded" {
  tab = open_with_two_holds()
  tab.set_printing(each(false, true))
  expect tab.texts(css("#picture .tag.hold text")) == ["T1", "On hold", "T3", "On hold"]
  expect tab.texts(css("#plan .tag.hold")) == ["T1", "T3"]
  expect geometry.bounds(drawn(tab, ".cut[data-tree='3'] .line")).bottom.is_near(5.55, 0.01)
  expect drawn(tab, ".side-cut[data-tree='1'] .line").map(point => point.y) == [4.2, 4.2]
  expect tab.attribute(css(".offcut"), "data-tree") == "2" and tab.count(css(".slice")) == 0
}

// A drawn cut follows the wire, so it may leave a crown's other end as it was.
fn top_at_b_end(tab: BrowserTab, id: Int) -> Text {
  crown = drawn(tab, ".tree[data-tree='{id}'] .crown")
  right = geometry.bounds(crown).right
  geometry.bounds(crown.filter(point => point.x == right)).top.to_fixed(1)
}

test "After trimming leaves a tree on hold whole, so it grows inside the limit" {
  tab = open_with_two_holds()
  tab.click("After trimming")
  expect [1, 2, 3].map(id => top_at_b_end(tab, id)) == ["16.0", "5.7", "6.5"]
  expect geometry.bounds(drawn(tab, ".canopy[data-tree='1'] .foliage")).bottom == 4.0
  tab.type("Year shown", "3")
  expect tab.is_visible("Inside the limit: T3")
  expect tab.texts(css(".dimension.inside text")) == ["2.55 m"]
  tab.type("Year shown", "4")
  expect tab.is_visible("Inside the limit: T1, T3")
}

test "a referred tree on hold keeps its red tag and its cut line, and has nothing shaded" {
  tab = open_survey(hot_survey(2027, [tall(each(0, 2))]))
  expect tab.count(css(".offcut, .slice")) == 1
  set_hold(tab, "T1", "Protected tree")
  expect tab.texts(css(".tag.refer text")) == ["T1", "Refer now", "T1"]
  expect tab.count(css(".offcut, .slice")) == 0 and tab.count(css(".cut, .side-cut")) == 1
}
