// The side view of the span, layer by layer.
import extra/zoomable
import ../rules/clearance { Corridor }
import ../rules/grip { Grip }
import ../state/document
import ../state/dragging
import ../state/screen
import ../state/sketching
import ../state/viewing
import ./frame { Frame }
import ./handles { CrownHandles, WireHandles }
import ./landscape { Backdrop, Ground, Sky }
import ./marks { CutLine, Dimension, Offcut, OffcutPattern, Tag }
import ./sketch_pad { SketchPad }
import ./trees { CrownShape, LeafPattern, TreeFigure }
import ./wires { Wires, Zone }

pub view Picture() {
  var zoom = zoomable.Zoom.new()

  // The frame follows the saved survey, so that it doesn't shift under a drag.
  live frame = Frame.around(document.saved, screen.picture_width)

  // A press ends out here, since the zooming frame takes the pointer for one on the background.
  <div
    on.pointerup={if dragging.finish(event) { viewing.select(none) }}
    on.pointercancel={dragging.cancel()}
  >
    <zoomable.Zoomable label="Side view of the span" zoom={edit @zoom}>
      <Drawing frame={@frame} pixel={@frame.pixel / @zoom.scale}/>
    </zoomable.Zoomable>
  </div>
}

view Drawing(frame: Frame, pixel: F64) {
  // What a press landed on. A part notes it here, and the press then bubbles up to the <svg>.
  var touched: Grip? = none
  var is_on_wire = false

  live span = document.current.span
  live shown = document.corridor?.hangings.get(viewing.condition)
  live is_roomy = pixel < 0.11

  // A press that has a grip is kept from the frame round the picture, which would pan.
  fn press(event: PointerEvent) {
    point = frame.point_at(event)
    grip = if replace(edit @is_on_wire, false) { some(Grip.wire(point)) } else { @touched.take() }
    if event.button != 0 { return }
    if grip is not none { event.stop_propagation() }
    dragging.begin(event, grip, point)
  }

  <svg
    id="picture"
    class.dragging={dragging.is_dragging}
    viewBox="{frame.left} {-frame.top()} {frame.width} {frame.height}"
    on.pointerdown={press(event)}
    on.pointermove={dragging.follow(event, frame.point_at(event))}
  >
    <defs><LeafPattern/><OffcutPattern/></defs>
    <Sky frame={frame} celsius={@shown?.condition.celsius else 0}/>
    <Backdrop span={@span} frame={frame} pixel={pixel}/>
    if document.corridor is some(corridor) { <Zone class="zone" corridor={corridor}/> }
    for figure in viewing.figures {
      <TreeFigure
        figure={figure}
        span={@span}
        on.pointerdown={
          viewing.select(figure.id)
          @touched = Grip.tree(figure.id)
        }
        on.pointermove={}
      />
    }
    if document.corridor is some(corridor) {
      <Overlays corridor={corridor} frame={frame} pixel={pixel}/>
    }
    <Ground span={@span} frame={frame} pixel={pixel}/>
    if document.corridor is some(corridor) and @shown is some(shown) {
      <Wires corridor={corridor} shown={shown} pixel={pixel} on.grab={@is_on_wire = true}/>
    }
    for measure in viewing.measures {
      if @is_roomy or viewing.is_selected(measure.id) {
        <Dimension measure={measure} pixel={pixel}/>
      }
    }
    for finding in document.findings {
      <Tag finding={finding} span={@span} pixel={pixel} is_brief={not @is_roomy}/>
    }
    <WireHandles
      span={@span}
      pixel={pixel}
      has_label={@is_roomy or dragging.is_dragging}
      on.grip={@touched = value}
    />
    if viewing.selected is some(tree) {
      <CrownHandles tree={tree} span={@span} pixel={pixel} on.grip={@touched = value}/>
    }
    if sketching.points is some(points) {
      <SketchPad points={points} frame={frame} pixel={pixel}/>
    }
  </svg>
}

// What's to come off each crown, what of it is inside the limit, and its cut line.
view Overlays(corridor: Corridor, frame: Frame, pixel: F64) {
  if not viewing.is_trimmed {
    for finding in document.findings { <Offcut finding={finding} span={corridor.span}/> }
  }
  <mask
    id="inside"
    maskUnits="userSpaceOnUse"
    x={frame.left}
    y={-frame.top()}
    width={frame.width}
    height={frame.height}
  >
    <Zone corridor={corridor} stroke="white"/>
  </mask>
  <g class="intrusions">
    for figure in viewing.figures { <CrownShape crown={figure.crown}/> }
  </g>
  for finding in document.findings { <CutLine finding={finding} pixel={pixel}/> }
}
