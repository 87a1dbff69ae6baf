// The measurements from the field.
import ../state/document { change }
import ./field { Field }

pub view SpanPanel() {
  live span = document.current.span

  <div class="fields">
    <label class="whole">
      "Span name"
      <input value={document.current.name} on.change={change(it => it.name = value.trim())}/>
    </label>
    <Field label="Span length" unit="m" range="10 to 300, to the centimeter">
      <input
        inputmode="decimal"
        value={@span.length}
        on.change={change(it => it.span.length = value)}
      />
    </Field>
    <Field label="Wire at pole A" unit="m" range="1 to 60, to the centimeter">
      <input
        inputmode="decimal"
        value={@span.height_a}
        on.change={change(it => it.span.height_a = value)}
      />
    </Field>
    <Field label="Wire at pole B" unit="m" range="1 to 60, to the centimeter">
      <input
        inputmode="decimal"
        value={@span.height_b}
        on.change={change(it => it.span.height_b = value)}
      />
    </Field>
    <Field label="Slope up to B" unit="%" range="-40 to 40, in whole percent">
      <input value={@span.slope} on.change={change(it => it.span.slope = value)}/>
    </Field>
    <Field label="Survey year" unit="" range="A year, such as 2027">
      <input
        inputmode="numeric"
        value={document.current.year}
        on.change={change(it => it.year = value)}
      />
    </Field>
    <Field label="Next visit in" unit="years" range="1 to 10 whole years">
      <input
        inputmode="numeric"
        value={document.current.visit}
        on.change={change(it => it.visit = value)}
      />
    </Field>
  </div>
  <h3>"The measured point"</h3>
  <div class="fields">
    <Field label="From pole A" unit="m" range="-100 to 400, to the centimeter">
      <input
        inputmode="decimal"
        value={@span.measured_along}
        on.change={change(it => it.span.measured_along = value)}
      />
    </Field>
    <Field label="Wire height" unit="m" range="1 to 60, to the centimeter">
      <input
        inputmode="decimal"
        value={@span.measured_height}
        on.change={change(it => it.span.measured_height = value)}
      />
    </Field>
    <Field label="Wire was at" unit="°C" range="-60 to 250, in whole degrees">
      <input
        value={@span.measured_celsius}
        on.change={change(it => it.span.measured_celsius = value)}
      />
    </Field>
  </div>
  <p class="hint">
    "Each height is above the ground right below it. A wire that carries load is warmer than the air."
  </p>
}
