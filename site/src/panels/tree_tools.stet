// The ways to put a new tree in the picture.
import icons { Icon }
import widgets/menus
import ../rules/species { Species }
import ../state/sketching
import ../state/trees

pub view TreeTools() {
  <div class="row end screen-only">
    <button on.click={sketching.start()}><Icon name={icons.pencil}/>"Outline a crown"</button>
    <menus.Menu>
      view label() { <Icon name={icons.tree_deciduous}/>"Add a tree" }
      for species in Species.all {
        <menus.MenuItem on.click={trees.add_example(species)}>{species.label}</menus.MenuItem>
      }
    </menus.Menu>
  </div>
}

pub view SketchTools() {
  <span role="status">
    "Click each corner of the crown, or trace round it. End where you began."
  </span>
  <div class="row end">
    <button class="ghost" on.click={sketching.cancel()}>"Cancel"</button>
    <button class="primary" autofocus on.click={sketching.finish()}>"Finish the outline"</button>
  </div>
}
