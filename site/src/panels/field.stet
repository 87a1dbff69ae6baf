// A label round an input and its unit. The input's type refuses a number that's out of range, and
// `range` is what the planner is then told.
pub view Field(label: Str, unit: Str, range: Str, children: view()) {
  <div class="field">
    <label>"{label} " <span class="input">children()<span class="muted">{unit}</span></span></label>
    <Range>{range}</Range>
  </div>
}

// This shows only while a field beside it holds something that it won't take.
pub view Range(children: view()) {
  <small class="range">children()</small>
}
