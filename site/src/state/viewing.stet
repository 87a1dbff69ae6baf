// What the planner is looking at. None of it changes a finding, and none of it is saved.
import ./document

var selected_id: Int? = none

pub live selected = document.current.trees.first_where(tree => @selected_id == tree.id)

pub fn is_selected(id: Int) -> Bool { @selected_id == id }

pub fn select(id: Int?) { @selected_id = id }
