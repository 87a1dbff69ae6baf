// The utility's figures, and the conditions in which the wire is checked.
import icons { Icon }
import ../rules/span { Condition }
import ../state/document { change }
import ../state/viewing
import ./field { Field, Range }

fn add_condition() {
  count = document.current.figures.conditions.size
  change(it => it.figures.conditions.push(Condition { name: "Condition {count + 1}", celsius: 50 }))
}

// The later conditions move up, so the picture goes back to the lowest wire.
fn remove_condition(position: Size) {
  change(it => _ = it.figures.conditions.remove(position))
  viewing.show_condition(none)
}

// The work list names a condition, so a blank name is turned down.
fn rename_condition(position: Size, name: Str) {
  if not name.is_blank() {
    change(it => it.figures.conditions[position].name = name.trim())
  }
}

pub view UtilityPanel() {
  live figures = document.current.figures

  <div class="fields two">
    <Field label="Clearance limit" unit="m" range="0.1 to 15, to the centimeter">
      <input
        inputmode="decimal"
        value={@figures.limit}
        on.change={change(it => it.figures.limit = value)}
      />
    </Field>
    <Field label="Expansion" unit="× 10⁻⁶ / °C" range="1 to 50, to one decimal">
      <input
        inputmode="decimal"
        value={@figures.expansion}
        on.change={change(it => it.figures.expansion = value)}
      />
    </Field>
  </div>
  <div class="condition heading" aria-hidden="true">
    <h3>"Conditions"</h3>
    <small>"Wire, °C"</small>
    <small>"Extra sag, m"</small>
    <small>"Swing, °"</small>
  </div>
  <div class="conditions" tabindex="-1">
    for i, condition in @figures.conditions key i {
      <ConditionRow position={i} condition={condition}/>
    }
  </div>
  <button class="small" on.click={add_condition()}>
    <Icon name={icons.plus}/>"Add a condition"
  </button>
  <p class="hint">
    "Take these from the utility: the ones that the page starts with are only examples. Extra sag is for ice or creep, at mid-span. It's added to whichever hangs lower: the wire at that temperature, or the wire as measured. Swing is how far the wind blows that wire out, to both sides. It blows the wire as measured too, if that hangs lower."
  </p>
}

view ConditionRow(position: Size, condition: Condition) {
  <div class="condition">
    <input
      aria-label="Name of condition {position + 1}"
      value={condition.name}
      on.change={rename_condition(position, value)}
    />
    <input
      aria-label="Temperature in {condition.name}"
      value={condition.celsius}
      on.change={change(it => it.figures.conditions[position].celsius = value)}
    />
    <input
      aria-label="Extra sag in {condition.name}"
      inputmode="decimal"
      value={condition.extra_sag}
      on.change={change(it => it.figures.conditions[position].extra_sag = value)}
    />
    <input
      aria-label="Swing in {condition.name}"
      inputmode="numeric"
      value={condition.swing}
      on.change={change(it => it.figures.conditions[position].swing = value)}
    />
    <button
      class="ghost icon"
      aria-label="Remove {condition.name}"
      on.click={remove_condition(position)}
    >
      <Icon name={icons.x}/>
    </button>
    <Range>
      "-60 to 250 whole degrees, 0 to 5 m of extra sag, and 0 to 90 whole degrees of swing"
    </Range>
  </div>
}
