// On paper there are no fields, so this says what the work order was worked out from.
import ../state/document

pub view Basis() {
  live span = document.current.span
  live figures = document.current.figures
  live conditions = @figures.conditions.map(it => {
    extra = if it.extra_sag > 0 { " with {it.extra_sag} m of extra sag" } else { "" }
    "{it.name} at {it.celsius} °C{extra}, swing {it.swing}°"
  })

  <section class="basis print-only">
    <p>
      "Surveyed in {document.current.year}. The span is {@span.length} m, on a slope of {@span.slope}%. "
      "The wire is {@span.height_a} m high at pole A and {@span.height_b} m at pole B. "
      "At {@span.measured_celsius} °C, it was {@span.measured_height} m high, {@span.measured_along} m from A."
    </p>
    <p>
      "It expands by {@figures.expansion} millionths for each °C. "
      "Conditions: {(["As measured"] + @conditions).join("; ")}. Cuts to a height are level, even on a slope, and are measured from the ground under the middle of the crown. "
      "For a tree beside the line, that's the ground under the wire, opposite its middle. Side cuts are upright, and parallel to the line. Left and right are as seen from pole A."
    </p>
  </section>
}
