// The work list. Its order is the finding, so its columns can't be sorted.
import fields
import extra/data_table
import ../press/press
import ../rules/clearance { Corridor }
import ../rules/dates { Dates }
import ../rules/entry { Entry }
import ../rules/wording
import ../rules/work_order { Action }
import ../state/document { Finding }
import ../state/viewing

// Each `note` is the small print under the cell before it.
data Row {
  id: Int,
  tree: Text,
  tree_note: Text?,
  action: Action,
  year: Text,
  year_note: Text,
  clearance: Text,
  clearance_note: Text,
  cut: Text,
  cut_note: Text,
  cautions: List<Text>,
}

Row is fields.Fields

fn row_for(finding: Finding, corridor: Corridor, dates: Dates) -> Row {
  entry = Entry(finding.job, finding.cut, corridor, dates)
  Row {
    id: finding.id,
    tree: entry.title,
    tree_note: wording.position(finding.job.tree),
    action: entry.action,
    year: entry.first_year,
    year_note: entry.calendar_year,
    clearance: "{entry.clearance} m",
    clearance_note: entry.condition,
    cut: entry.order,
    cut_note: entry.remark,
    cautions: entry.notes(),
  }
}

pub view WorkList() {
  live survey = document.current

  <section class="card work" aria-labelledby="work-title">
    <header>
      <hgroup>
        <h2 id="work-title">"Work, most urgent first"</h2>
        <p>
          "Keeping {@survey.figures.limit} m from the wire until the visit in {@survey.year + @survey.visit}"
        </p>
      </hgroup>
      if not document.jobs.is_empty() {
        <p class="tallies">
          for action in Action.all {
            tally = wording.tally(document.jobs, action) else continue
            <span class="verdict {action.name}">{tally}</span>
          }
        </p>
      }
    </header>
    if document.corridor is some(corridor) {
      <Jobs rows={document.findings.map(finding => row_for(finding, corridor, document.dates))}/>
    } else {
      <p class="empty">"No tree can be called clear until a wire fits the measurements."</p>
    }
  </section>
}

view Jobs(rows: List<Row>) {
  live columns = [
    data_table.column("tree", "Tree", sortable: false),
    data_table.column("action", "Action", sortable: false),
    data_table.column("year", "Intrudes", sortable: false),
    data_table.column("clearance", wording.clearance_heading(document.dates), sortable: false),
    data_table.column("cut", "Cut", sortable: false),
  ]
  live table = data_table.table(rows, row => "{row.id}", @columns, is_paged: false)

  <data_table.Table
    table={@table}
    label="Work list"
    empty="There are no trees yet. Add or outline one in the picture."
  >
    // The table's own body draws only the rows in view, which would leave trees off a printout.
    view body() {
      for index, row in @table.page key row.id {
        <data_table.TableRow table={@table} index={index} row={row} cell={JobCell}/>
      }
    }
  </data_table.Table>
}

view JobCell(row: Row, column: Text) {
  match column {
    "tree" => <TreeCell row={row}/>
    "action" => <span class="verdict {row.action.name}">{row.action.label}</span>
    "year" => <Cell text={row.year} note={row.year_note}/>
    "clearance" => <Cell text={row.clearance} note={row.clearance_note}/>
    else => <Cell text={row.cut} note={row.cut_note} cautions={row.cautions}/>
  }
}

view TreeCell(row: Row) {
  <button
    class="link row-link"
    aria-current={viewing.is_selected(row.id)}
    on.mousedown={press.put_off_entry(event)}
    on.click={press.choose_tree(row.id)}
  >
    {row.tree}
  </button>
  if row.tree_note is some(note) { <small class="position">{note}</small> }
}

view Cell(text: Str, note: Str, cautions: List<Text> = []) {
  <div class="cell">
    <b>{text}</b> <small>{note}</small>
    for words in cautions { <small class="caution">{words}</small> }
  </div>
}
