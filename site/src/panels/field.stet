import browser

// A label round an input and its unit. The input's type refuses a number that's out of range, and
// `range` is what the planner is then told.
pub view Field(label: Str, unit: Str, range: Str, children: view()) {
  <div class="field">
    <label>"{label} " <span class="input">children()<span class="muted">{unit}</span></span></label>
    <Range>{range}</Range>
  </div>
}

// This shows only while a field beside it holds something that it won't take.
pub view Range(children: view()) {
  <small class="range">children()</small>
}

// A press in this element may take away the field that's being typed in. A mouse ends the entry
// first, but a finger only does once it's lifted, by which time the entry would be lost.
pub fn end_entries_before_presses(element: HTMLElement) {
  element.on_pointerdown(
    _ => document.active_element?.as<HTMLInputElement>()?.blur(),
    capture: true,
  )
}
