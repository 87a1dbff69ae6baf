// The side view of the span, layer by layer.
import ../rules/clearance { Corridor }
import ../state/document
import ../state/screen
import ../state/viewing
import ./frame { Frame }
import ./landscape { Backdrop, Ground, Sky }
import ./marks { CutLine, Offcut, OffcutPattern, Tag }
import ./trees { CrownShape, LeafPattern, TreeFigure }
import ./wires { Wires, Zone }

pub view Picture() {
  live span = document.current.span
  live frame = Frame.around(document.current, screen.picture_width)
  live pixel = @frame.pixel
  live shown = document.corridor?.hangings.get(viewing.condition)

  <svg
    id="picture"
    viewBox="{@frame.left} {-@frame.top()} {@frame.width} {@frame.height}"
    role="group"
    aria-label="The wire and the trees, to scale"
  >
    <defs><LeafPattern/><OffcutPattern/></defs>
    <Sky frame={@frame} celsius={@shown?.condition.celsius else 0}/>
    <Backdrop span={@span} frame={@frame} pixel={@pixel}/>
    if document.corridor is some(corridor) { <Zone class="zone" corridor={corridor}/> }
    for figure in viewing.figures { <TreeFigure figure={figure} span={@span}/> }
    if document.corridor is some(corridor) {
      <Overlays corridor={corridor} frame={@frame} pixel={@pixel}/>
    }
    <Ground span={@span} frame={@frame} pixel={@pixel}/>
    if document.corridor is some(corridor) and @shown is some(shown) {
      <Wires corridor={corridor} shown={shown} pixel={@pixel}/>
    }
    for finding in document.findings {
      <Tag finding={finding} span={@span} pixel={@pixel} is_brief={@pixel > 0.11}/>
    }
  </svg>
}

// What's to come off each crown, what of it is inside the limit, and its cut line.
view Overlays(corridor: Corridor, frame: Frame, pixel: F64) {
  if not viewing.is_trimmed {
    for finding in document.findings { <Offcut finding={finding} span={corridor.span}/> }
  }
  <mask
    id="inside"
    maskUnits="userSpaceOnUse"
    x={frame.left}
    y={-frame.top()}
    width={frame.width}
    height={frame.height}
  >
    <Zone corridor={corridor} stroke="white"/>
  </mask>
  <g class="intrusions">
    for figure in viewing.figures { <CrownShape crown={figure.crown}/> }
  </g>
  for finding in document.findings { <CutLine finding={finding} pixel={pixel}/> }
}
