import icons { Icon }
import uploads
import widgets/menus
import ../state/document
import ../state/files
import ../state/printing
import ../state/shelf
import ../state/undoing

pub view TopBar(...header) {
  <header class="top-bar" ...>
    <hgroup>
      <h1><Icon name={icons.utility_pole}/>"Line Sag and Trees"</h1>
      <p class="screen-only">"Which trees will be too close before the next visit?"</p>
    </hgroup>
    <b class="span-name">{document.current.name}</b>
    <div class="row screen-only">
      <IconButton
        label="Undo"
        icon={icons.undo_2}
        disabled={not undoing.can_undo}
        on.click={undoing.undo()}
      />
      <IconButton
        label="Redo"
        icon={icons.redo_2}
        disabled={not undoing.can_redo}
        on.click={undoing.redo()}
      />
      <menus.Menu class="ghost">
        view label() { <Icon name={icons.file_plus}/>"New" }
        <menus.MenuItem on.click={files.start_new()}>"An empty span"</menus.MenuItem>
        <menus.MenuItem on.click={files.load_example()}>"The example"</menus.MenuItem>
        for i, earlier in shelf.spans key i {
          <menus.MenuItem on.click={files.go_back_to(earlier)}>
            <span class="earlier">
              "Back to {files.name_of(earlier)}, {earlier.trees.size.with_noun("tree", "trees")}"
            </span>
          </menus.MenuItem>
        }
      </menus.Menu>
      <uploads.FileButton
        class="ghost"
        accept=".json"
        multiple={false}
        on.files={for file in value { files.open(file) }}
      >
        <Icon name={icons.folder_open}/>"Open"
      </uploads.FileButton>
      <menus.Menu class="ghost">
        view label() { <Icon name={icons.download}/>"Export" }
        <menus.MenuItem on.click={printing.print()}>"Print the work order"</menus.MenuItem>
        <menus.MenuItem disabled={document.corridor is none} on.click={files.download_work_list()}>
          "Work list, as CSV"
        </menus.MenuItem>
        <menus.MenuItem on.click={files.save()}>"This span, to open later"</menus.MenuItem>
      </menus.Menu>
    </div>
  </header>
}

view IconButton(label: Str, icon: icons.Drawing, ...button) {
  <button class="ghost icon" aria-label={label} data-tip={label} ...><Icon name={icon}/></button>
}
