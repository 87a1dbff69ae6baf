// Reading the work list.
import test_tabs { BrowserTab, css }

// A part of a row. A `_cell` is the whole of one, with its small print.
pub table Part   | selector: Str {
  title          | ".row-link"
  chosen_title   | ".row-link[aria-current=true]"
  position       | ".position"
  tree_cell      | "td:nth-child(1)"
  action         | "td:nth-child(2)"
  year           | "td:nth-child(3) b"
  year_cell      | "td:nth-child(3)"
  clearance      | "td:nth-child(4) b"
  clearance_cell | "td:nth-child(4)"
  order          | "td:nth-child(5) b"
  order_cell     | "td:nth-child(5)"
  note           | ".caution"
}

// This leaves out the row that says that there are no trees.
const rows = ".work tbody tr:has(.row-link)"

pub fn work_list(tab: BrowserTab) -> List<Text> { tab.texts(css(rows)) }

// That part of each row that has it, from the top down.
pub fn listed(tab: BrowserTab, part: Part) -> List<Text> {
  tab.texts(css("{rows} {part.selector}"))
}

// Some parts of the top row, as in "Year 3, 4.00 m".
pub fn first_row(tab: BrowserTab, parts: [Part]) -> Text {
  parts.map(part => listed(tab, part)[0]).join(", ")
}

pub fn tallies(tab: BrowserTab) -> List<Text> { tab.texts(css(".tallies span")) }

// What's pressed to choose a tree.
pub fn row_link(title: Str) -> Text { css(Part.title.selector, text: title) }
