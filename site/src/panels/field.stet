// A label round an input and its unit. The input's type refuses a number that's out of range.
pub view Field(label: Str, unit: Str, children: view()) {
  <label>
    "{label} "
    <span class="input">children()<span class="muted">{unit}</span></span>
  </label>
}
