// What the picture's marks mean, and what can be done with it just now.
import ../state/document
import ../state/sketching
import ../state/viewing

pub view Legend(is_roomy: Bool) {
  <div class="legend">
    <ul aria-label="Key">
      <li class="blue-wire">"Measured wire"</li>
      <li class="limit">"Within {document.current.figures.limit} m of the wire"</li>
      <li class="new-growth">"New growth"</li>
      <li class="cut-line">"Cut line"</li>
    </ul>
    <p class="screen-only">{hint(is_roomy)}</p>
  </div>
}

pub view PlanLegend() {
  <div class="legend">
    <ul aria-label="Key to the view from above">
      <li class="widest-swing">"Widest swing"</li>
      <li class="limit">"Limit, at the wire's height"</li>
      <li class="intruder">"Crown inside the limit"</li>
      <li class="cut-line">"Side cut"</li>
    </ul>
    <b>"From above. Left of the line, from pole A, is at the top."</b>
  </div>
}

fn hint(is_roomy: Bool) -> Str {
  if sketching.is_active {
    return "Ctrl+Z takes back a corner, and Escape drops the outline."
  }

  if document.corridor is none {
    return "Drag the blue crosshair to where the wire was measured."
  }

  if viewing.selected is none {
    return "Drag the blue wire through your measured point. Choose a tree to shape it."
  }

  if not is_roomy {
    return "Drag the tree to move it, or zoom in to shape its crown."
  }

  "Drag a corner to move it, or a dot to add one. Double-click a corner to remove it."
}
