// Undo and Redo, for the buttons and the keys alike. During an outline, the span is left alone.
import ./document
import ./sketching

pub live can_undo = sketching.is_active or document.can_undo
pub live can_redo = not sketching.is_active and document.can_redo

pub fn undo() {
  if sketching.is_active { sketching.take_back() } else { document.step_back() }
}

pub fn redo() {
  if not sketching.is_active { document.step_forward() }
}
