// A survey that's read in a later year than it was made.
import test_tabs { BrowserTab, css }
import ./page_helpers { hot_survey, open_survey }
import ./rules/helpers { box, upright }
import ./rules/survey { CalendarYear, Survey }
import ./rules/work_order { Visit }

with test_tabs

// These are inside the limit in years 2, 3 and 4.
fn three_trees(year: CalendarYear, visit: Visit) -> Survey {
  outlines = [box(27, 33, 2, 6.5), box(27, 33, 2, 6), box(27, 33, 2, 5.5)]
  var survey = hot_survey(year, outlines.map(outline => upright(outline, 0.5)))
  survey.visit = visit
  survey
}

fn actions(tab: BrowserTab) -> List<Text> { tab.texts(css(".work td .verdict")) }

test "a tree that was forecast to be inside the limit by this year is referred" {
  tab = open_survey(three_trees(2024, 5))
  expect actions(tab) == ["Refer to utility", "Refer to utility", "Trim now"]
}

test "it's referred even if it was to wait for a visit that's now past" {
  tab = open_survey(three_trees(2024, 1))
  expect actions(tab) == ["Refer to utility", "Refer to utility", "Can wait"]
}
