// Adding, changing and removing trees.
import widgets/toasts
import ../rules/outline
import ../rules/species { Species }
import ../rules/tree { Growth, Outline, Tree, most_corners }
import ../rules/wording
import ./document
import ./viewing

pub fn add(name: Str, corners: Outline, growth: Growth) {
  var id: Int? = none
  document.change(survey => id = survey.add_tree(name, corners, growth))
  viewing.select(id)
}

pub fn add_example(species: Species) {
  survey = document.current
  place = outline.roomiest_place(survey.trees.map(tree => tree.outline), survey.span)
  add(species.label, species.outline(place, 6), species.growth())
}

pub fn change(id: Int, make_change: fn(edit Tree)) {
  document.change(survey => {
    var tree = survey.tree(id) else return
    make_change(edit tree)
    survey.update_tree(tree)
  })
}

pub fn add_corner_after(id: Int, position: Size) {
  change(id, tree => match outline.split_edge(tree.outline, position) {
    some(more) => tree.outline = more
    none => toasts.show("A crown has at most {most_corners} corners.")
  })
}

pub fn remove_corner(id: Int, position: Size) {
  change(id, tree => match outline.without_corner(tree.outline, position) {
    some(fewer) => tree.outline = fewer
    none => toasts.show("A crown needs at least three corners.")
  })
}

pub fn remove(tree: Tree) {
  document.change(survey => survey.remove_tree(tree.id))
  viewing.select(none)
  toasts.show("Removed {wording.title(tree)}. Undo brings it back.")
}
