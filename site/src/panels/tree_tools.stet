// The ways to put a new tree in the picture.
import icons { Icon }
import widgets/menus
import ../rules/species { Species }
import ../state/trees

pub view TreeTools() {
  <div class="row end">
    <menus.Menu>
      view label() { <Icon name={icons.tree_deciduous}/>"Add a tree" }
      for species in Species.all {
        <menus.MenuItem on.click={trees.add_example(species)}>{species.label}</menus.MenuItem>
      }
    </menus.Menu>
  </div>
}
