// The side view of the span, layer by layer.
import browser
import extra/zoomable { Zoom }
import ../press/dragging
import ../press/press
import ../press/stillness
import ../rules/geometry
import ../rules/span { Span }
import ../state/document { Finding }
import ../state/printing
import ../state/screen
import ../state/sketching
import ../state/viewing
import ./frame { Frame }
import ./handles { CrownHandles, Measurement, WireHandles }
import ./landscape { Backdrop, Ground, Sky }
import ./legend { Legend }
import ./marks { CutLineMark, Dimensions, Offcut, OffcutPattern }
import ./paths
import ./sketch_pad { SketchPad }
import ./tags { Post, Tags }
import ./trees { CrownShape, LeafPattern, TreeFigure }
import ./viewport { Viewport }
import ./wires { Wires, Zone }

pub view Picture() {
  var zoom = Zoom.new()
  live frame = Frame.around(stillness.survey, screen.picture_width).for_tags(printing.tag_scale)
  live pixel = @frame.pixel / @zoom.scale

  // A press ends out here, since the zooming frame takes the pointer for one on the background.
  <div
    on.mount={press.follow_in_picture(element)}
    on.pointerup={press.let_go(event)}
    on.pointercancel={press.call_off()}
  >
    <Viewport label="Side view of the span" frame={@frame} zoom={edit @zoom}>
      <Drawing frame={@frame} pixel={@pixel}/>
    </Viewport>
  </div>
  <Legend is_roomy={is_roomy(@pixel)}/>
}

// At a smaller scale than this, labels and corners would cover what they're about.
fn is_roomy(pixel: F64) -> Bool { pixel < 0.11 }

view Drawing(frame: Frame, pixel: F64) {
  live span = document.current.span
  live shown = document.corridor?.hangings.get(viewing.condition)

  <svg
    id="picture"
    class.dragging={dragging.is_dragging}
    viewBox="{frame.left} {-frame.top()} {frame.width} {frame.height}"
    on.pointerdown={press.take_hold(event, frame.point_at(event))}
    on.pointermove={press.move(event, frame.width / event.width)}
  >
    <defs><LeafPattern/><OffcutPattern/></defs>
    <Sky frame={frame} celsius={@shown?.condition.celsius else 0}/>
    <Backdrop span={@span} frame={frame} pixel={pixel}/>
    if document.corridor is some(corridor) { <Zone class="zone" corridor={corridor}/> }
    for figure in viewing.figures {
      <TreeFigure
        figure={figure}
        span={@span}
        on.pointerdown={press.land_on(:grip(:tree(figure.id)))}
      />
    }
    <Overlays frame={frame} pixel={pixel}/>
    <Ground span={@span} frame={frame} pixel={pixel}/>
    if document.corridor is some(corridor) and @shown is some(shown) {
      <Wires corridor={corridor} shown={shown} pixel={pixel}/>
    }
    <Foreground span={@span} frame={frame} pixel={pixel}/>
    if sketching.points is some(points) {
      <SketchPad points={points} frame={frame} pixel={pixel}/>
    }
  </svg>
}

// A tag goes in the soil under its tree.
fn post_under(finding: Finding, span: Span, pixel: F64) -> Post {
  box = geometry.bounds(finding.job.tree.polygon(span))
  foot = span.point_at((box.left + box.right) / 2.0, 0.0)
  Post {
    finding,
    foot,
    home: foot.raised(-20.5 * pixel * printing.tag_scale),
    slope: span.ground_at(1.0),
    outward: -1.0,
  }
}

// The labels and the handles.
view Foreground(span: Span, frame: Frame, pixel: F64) {
  has_room = is_roomy(pixel)

  <Dimensions
    measures={viewing.measures.filter(it => has_room or viewing.is_selected(it.id))}
    pixel={pixel}
  />
  <Tags
    posts={document.findings.map(finding => post_under(finding, span, pixel))}
    frame={frame}
    pixel={pixel}
    has_captions={has_room}
    on.choose={press.land_on(:grip(:tree(value)))}
  />
  <WireHandles span={span} pixel={pixel}/>
  if viewing.selected is some(tree) {
    <path class="outline" d={paths.shape(tree.polygon(span))} stroke-width={1.5 * pixel}/>
    if has_room {
      <CrownHandles tree={tree} span={span} pixel={pixel}/>
    }
  }

  // This comes last, so that no crown's outline or handles cross its words.
  if has_room or dragging.is_dragging { <Measurement span={span} frame={frame} pixel={pixel}/> }
}

// What's to come off each crown, what of it is inside the limit, and its cut line.
view Overlays(frame: Frame, pixel: F64) {
  corridor = document.corridor else return

  if not viewing.is_trimmed {
    for finding in document.findings { <Offcut finding={finding} span={corridor.span}/> }
  }
  <mask
    id="inside"
    maskUnits="userSpaceOnUse"
    x={frame.left}
    y={-frame.top()}
    width={frame.width}
    height={frame.height}
  >
    <Zone corridor={corridor} fill="white" stroke="white"/>
  </mask>
  <g class="intrusions">
    for figure in viewing.figures {
      // From here, a crown that's well to the side can look as if it's within the limit.
      if figure.tree.aside == 0 or viewing.is_inside(figure.id) {
        <CrownShape crown={figure.crown} data-tree={figure.id}/>
      }
    }
  </g>
  for finding in document.findings { <CutLineMark finding={finding} pixel={pixel}/> }
}
