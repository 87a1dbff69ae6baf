import icons { Icon }
import ../state/document

pub view TopBar() {
  <header class="top-bar">
    <hgroup>
      <h1><Icon name={icons.utility_pole}/>"Line Sag and Trees"</h1>
      <p>{document.current.name}</p>
    </hgroup>
    <div class="row">
      <button
        class="ghost icon"
        aria-label="Undo"
        data-tip="Undo"
        disabled={not document.can_undo}
        on.click={document.step_back()}
      >
        <Icon name={icons.undo_2}/>
      </button>
      <button
        class="ghost icon"
        aria-label="Redo"
        data-tip="Redo"
        disabled={not document.can_redo}
        on.click={document.step_forward()}
      >
        <Icon name={icons.redo_2}/>
      </button>
    </div>
  </header>
}
