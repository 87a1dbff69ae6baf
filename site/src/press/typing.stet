// An entry is what has been typed in a field that hasn't been left yet. Leaving the field saves it.
import browser

fn field() -> HTMLInputElement? { document.active_element?.as<HTMLInputElement>() }

pub fn is_under_way() -> Bool { field() is not none }

// What was typed is lost if its field goes before the next draw.
pub fn end_entry() { field()?.blur() }
