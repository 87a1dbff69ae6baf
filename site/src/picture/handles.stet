// The handles that are dragged, or moved with the arrow keys. Each one says what was gripped, and
// press/press takes it from there.
import ../press/dragging
import ../press/press
import ../rules/geometry { Point }
import ../rules/grip { Grip }
import ../rules/span { Span }
import ../rules/tree { Tree, most_corners }
import ../rules/wording
import ../state/printing
import ../state/trees
import ./frame { Frame }
import ./labels
import ./pin { Pin }

// The empty on.pointermove makes the handle keep the pointer until it's let go.
view Handle(label: Str, at: Point, pixel: F64, grip: Grip, children: view(), ...g) {
  <Pin at={at} pixel={pixel}>
    <g
      class="handle"
      role="button"
      tabindex="0"
      aria-label={label}
      on.pointerdown={press.land_on(:grip(grip))}
      on.pointermove={}
      on.keydown={dragging.nudge(grip, event)}
      ...
    >
      children()
    </g>
  </Pin>
}

pub view WireHandles(span: Span, pixel: F64) {
  ends = span.straight_wire()

  <Handle label="Wire's end at pole A" class="end" at={ends.left} pixel={pixel} grip={:end_a}>
    <circle class="reach" r="12"/><circle class="dot" r="4.5"/>
  </Handle>
  <Handle label="Wire's end at pole B" class="end" at={ends.right} pixel={pixel} grip={:end_b}>
    <circle class="reach" r="12"/><circle class="dot" r="4.5"/>
  </Handle>
  <Handle label="Measured point" at={span.measured_point()} pixel={pixel} grip={:measured_point}>
    <circle class="reach" r="16"/><circle class="dot" r="7"/>
    <path class="crosshair" d="M-11 0H11M0 -11V11"/>
  </Handle>
}

// The measured point's label. Like a tag, it's drawn larger for paper, and kept within the frame.
pub view Measurement(span: Span, frame: Frame, pixel: F64) {
  words = "Measured {span.measured_height} m high, {span.measured_along} m from A"
  (point, size) = (span.measured_point(), pixel * printing.tag_scale)
  half = min(F64(words.size) * labels.letter_width * size, frame.width) / 2.0
  at = Point {
    x: min(max(point.x, frame.left + half), frame.right() - half),
    y: min(point.y + 20.0 * size, frame.top() - 16.0 * size),
  }

  <Pin at={at} pixel={size}><text class="measurement">{words}</text></Pin>
}

pub view CrownHandles(tree: Tree, span: Span, pixel: F64) {
  polygon = tree.polygon(span)
  is_full = polygon.size == most_corners

  for i, edge in geometry.edges(polygon) key i {
    // A short edge has no room for a handle. It's only hidden, since it may be holding the pointer.
    <Pin at={edge.from.toward(edge.to, 0.5)} pixel={pixel}>
      <circle
        class="split"
        class.crowded={is_full or edge.from.distance_to(edge.to) < 24.0 * pixel}
        r="3"
        on.pointerdown={press.land_on(:grip(:edge(tree.id, i)))}
        on.pointermove={}
      />
    </Pin>
  }
  for i, corner in polygon key i {
    <Handle
      label="Corner {i + 1} of {wording.tag(tree)}"
      class="corner"
      at={corner}
      pixel={pixel}
      grip={:corner(tree.id, i)}
      on.dblclick={
        if dragging.was_pressed_twice(:corner(tree.id, i)) { trees.remove_corner(tree.id, i) }
      }
      on.keydown.enter={trees.add_corner_after(tree.id, i)}
      on.keydown.delete={trees.remove_corner(tree.id, i)}
    >
      <circle class="reach" r="8"/><circle class="dot" r="4"/>
    </Handle>
  }
}
