// The work list. Its order is the finding, so its columns can't be sorted.
import extra/data_table
import ../press/press
import ../rules/entry { Entry }
import ../rules/note { Note }
import ../rules/wording
import ../rules/work_order { Action }
import ../state/document
import ../state/viewing

pub view WorkList() {
  live survey = document.current

  <section class="card work" aria-labelledby="work-title">
    <header>
      <hgroup>
        <h2 id="work-title">"Work, most urgent first"</h2>
        <p>
          "Keeping {@survey.figures.limit} m from the wire until the visit in {@survey.year + @survey.visit}"
        </p>
      </hgroup>
      if not document.jobs.is_empty() {
        <p class="tallies">
          for action in Action.all {
            tally = wording.tally(document.jobs, action) else continue
            <span class="verdict {action.name}">{tally}</span>
          }
        </p>
      }
    </header>
    if document.corridor is not none {
      <Entries entries={document.entries}/>
    } else {
      <p class="empty">"No tree can be called clear until a wire fits the measurements."</p>
    }
  </section>
}

view Entries(entries: List<Entry>) {
  // Each column is named for a field that it shows, but not for a number, which is aligned right.
  live columns = [
    data_table.column("title", "Tree", sortable: false),
    data_table.column("action", "Action", sortable: false),
    data_table.column("first_year", "Intrudes", sortable: false),
    data_table.column("condition", wording.clearance_heading(document.dates), sortable: false),
    data_table.column("order", "Cut", sortable: false),
  ]
  live table = data_table.table(entries, entry => "{entry.id}", @columns, is_paged: false)

  <data_table.Table
    table={@table}
    label="Work list"
    empty="There are no trees yet. Add or outline one in the picture."
  >
    // The table's own body draws only the rows in view, which would leave trees off a printout.
    view body() {
      for index, row in @table.page key row.id {
        <data_table.TableRow table={@table} index={index} row={row} cell={EntryCell}/>
      }
    }
  </data_table.Table>
}

view EntryCell(entry: Entry, column: Text) {
  match column {
    "title" => <TreeCell entry={entry}/>
    "action" => <span class="verdict {entry.action.name}">{entry.action.label}</span>
    "first_year" => <Cell text={entry.first_year} small_print={entry.calendar_year}/>
    "condition" => <Cell text="{entry.clearance} m" small_print={entry.condition}/>
    else => <Cell text={entry.order} small_print={entry.remark} notes={entry.notes}/>
  }
}

view TreeCell(entry: Entry) {
  <button
    class="link row-link"
    aria-current={viewing.is_selected(entry.id)}
    on.mousedown={press.put_off_entry(event)}
    on.click={press.choose_tree(entry.id)}
  >
    {entry.title}
  </button>
  if entry.side is some(side) {
    <small class="position">"{entry.aside} m {side.name}"</small>
  }
}

view Cell(text: Str, small_print: Str, notes: List<Note> = []) {
  <div class="cell">
    <b>{text}</b> <small>{small_print}</small>
    for note in notes { <small class="caution">{note.brief}</small> }
  </div>
}
