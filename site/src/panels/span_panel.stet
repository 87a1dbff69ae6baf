// The measurements from the field.
import ../state/document { change }
import ./field { Field }

pub view SpanPanel() {
  live span = document.current.span

  <div class="fields">
    <label class="whole">
      "Span name"
      <input value={document.current.name} on.change={change(it => it.name = value.trim())}/>
    </label>
    <Field label="Span length" unit="m">
      <input
        inputmode="decimal"
        value={@span.length}
        on.change={change(it => it.span.length = value)}
      />
    </Field>
    <Field label="Wire at pole A" unit="m">
      <input
        inputmode="decimal"
        value={@span.height_a}
        on.change={change(it => it.span.height_a = value)}
      />
    </Field>
    <Field label="Wire at pole B" unit="m">
      <input
        inputmode="decimal"
        value={@span.height_b}
        on.change={change(it => it.span.height_b = value)}
      />
    </Field>
    <Field label="Slope up to B" unit="%">
      <input value={@span.slope} on.change={change(it => it.span.slope = value)}/>
    </Field>
    <label>
      "Survey year"
      <input
        inputmode="numeric"
        value={document.current.year}
        on.change={change(it => it.year = value)}
      />
    </label>
    <Field label="Next visit in" unit="years">
      <input
        inputmode="numeric"
        value={document.current.visit}
        on.change={change(it => it.visit = value)}
      />
    </Field>
  </div>
  <h3>"The measured point"</h3>
  <div class="fields">
    <Field label="From pole A" unit="m">
      <input
        inputmode="decimal"
        value={@span.measured_along}
        on.change={change(it => it.span.measured_along = value)}
      />
    </Field>
    <Field label="Wire height" unit="m">
      <input
        inputmode="decimal"
        value={@span.measured_height}
        on.change={change(it => it.span.measured_height = value)}
      />
    </Field>
    <Field label="Wire was at" unit="°C">
      <input
        value={@span.measured_celsius}
        on.change={change(it => it.span.measured_celsius = value)}
      />
    </Field>
  </div>
  <p class="hint">
    "Each height is above the ground right below it. A wire that carries load is warmer than the air."
  </p>
}
