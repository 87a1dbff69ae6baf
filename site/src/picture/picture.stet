// The side view of the span, layer by layer.
import ../rules/span
import ../state/document
import ../state/screen
import ./frame { Frame }
import ./landscape { Backdrop, Ground }
import ./marks { CutLine, Offcut, OffcutPattern, Tag }
import ./trees { LeafPattern, TreeFigure }
import ./wires { Wires, Zone }

pub view Picture() {
  live survey = document.current
  live frame = Frame.around(@survey, screen.picture_width)
  live pixel = @frame.pixel

  <svg
    id="picture"
    viewBox="{@frame.left} {-@frame.top()} {@frame.width} {@frame.height}"
    role="group"
    aria-label="The wire and the trees, to scale"
  >
    <defs><LeafPattern/><OffcutPattern/></defs>
    <Backdrop span={@survey.span} frame={@frame} pixel={@pixel}/>
    if document.corridor is some(corridor) { <Zone class="zone" corridor={corridor}/> }
    for tree in @survey.trees {
      <TreeFigure tree={tree} span={@survey.span} crown={tree.crown_in(@survey.span, 0)}/>
    }
    for finding in document.findings {
      <Offcut finding={finding} span={@survey.span}/>
      <CutLine finding={finding} pixel={@pixel}/>
    }
    <Ground span={@survey.span} frame={@frame} pixel={@pixel}/>
    if document.corridor is some(corridor) {
      <Wires
        corridor={corridor}
        shown={corridor.hangings[span.lowest(corridor.hangings)]}
        pixel={@pixel}
      />
    }
    for finding in document.findings {
      <Tag finding={finding} span={@survey.span} pixel={@pixel} is_brief={@pixel > 0.11}/>
    }
  </svg>
}
