// What the picture's marks mean, and what can be done with it just now.
import ../state/document
import ../state/viewing

pub view Legend() {
  <div class="legend">
    <ul aria-label="Key">
      <li class="blue-wire">"Measured wire"</li>
      <li class="limit">"Within {document.current.figures.limit} m of the wire"</li>
      <li class="new-growth">"New growth"</li>
      <li class="cut-line">"Cut line"</li>
    </ul>
    <p class="screen-only">
      if viewing.selected is none {
        "Drag the blue wire through your measured point. Choose a tree to shape it."
      } else {
        "Drag a corner to move it, or a dot to add one. Double-click a corner to remove it."
      }
    </p>
  </div>
}
