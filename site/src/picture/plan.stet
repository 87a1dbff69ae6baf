// The view from above. Its x is along the line, and its y is to the left as seen from pole A.
import browser
import extra/zoomable { Zoom }
import ../press/press
import ../press/stillness
import ../rules/clearance { Corridor }
import ../rules/geometry { Point }
import ../rules/meters { exact }
import ../rules/survey { Survey }
import ../state/document { Finding }
import ../state/printing
import ../state/screen
import ../state/viewing { Figure }
import ./footprint { Footprint }
import ./frame { Frame }
import ./legend { PlanLegend }
import ./marks { DashedLine }
import ./paths
import ./pin { Pin }
import ./tags { Post, Tags }
import ./viewport { Viewport }
import ./wires

// The farthest that the wire swings to the left, in any condition.
fn widest_swing(corridor: Corridor) -> List<Point> {
  corridor.span.straight_wire().points(wires.pieces).map(point => {
    var y = 0.0
    for sweep in corridor.outer_sweeps { y = max(y, sweep.width_at(point.x)) }
    Point { ..point, y }
  })
}

fn frame_for(survey: Survey, pixels_wide: F64) -> Frame {
  swing = geometry.bounds(widest_swing(survey.corridor())).top catch _ { 0.0 }
  reach = swing + exact(survey.figures.limit)
  crowns = geometry.bounds(survey.trees.flat_map(tree => Footprint(tree).shape()))
  Frame.around(survey, pixels_wide).from_above(min(crowns.bottom, -reach), max(crowns.top, reach))
}

pub view Plan() {
  var zoom = Zoom.new()
  live frame = frame_for(stillness.survey, screen.picture_width)

  <section class="plan" aria-label="View from above" on.mount={press.follow_in_picture(element)}>
    <Viewport label="The span from above" frame={@frame} zoom={edit @zoom}>
      <Drawing frame={@frame} pixel={@frame.pixel / @zoom.scale}/>
    </Viewport>
    <PlanLegend/>
  </section>
}

view Drawing(frame: Frame, pixel: F64) {
  <svg id="plan" viewBox="{frame.left} {-frame.top()} {frame.width} {frame.height}">
    <Grid frame={frame} pixel={pixel}/>
    for figure in viewing.figures {
      <Canopy figure={figure} pixel={pixel} on.pointerdown={viewing.select(figure.id)}/>
    }
    if document.corridor is some(corridor) { <WireFromAbove corridor={corridor} pixel={pixel}/> }
    for finding in document.findings { <SideCutMark finding={finding} pixel={pixel}/> }
    <Pole name="A" x={0.0} pixel={pixel}/>
    <Pole name="B" x={exact(document.current.span.length)} pixel={pixel}/>
    <Tags
      posts={document.findings.map(finding => post_on(finding, pixel))}
      frame={frame}
      pixel={pixel}
      has_captions={false}
      on.choose={viewing.select(value)}
    />
  </svg>
}

// A tag goes on its tree's trunk, or further out if it would hide the crown's near edge.
fn post_on(finding: Finding, pixel: F64) -> Post {
  crown = Footprint(finding.job.tree)
  near = finding.cut.off_the_side().map(side => exact(side.line)) else crown.near
  out = if crown.is_in_line() {
    0.0
  } else {
    max(crown.trunk, near + 14.0 * pixel * printing.tag_scale)
  }

  home = crown.at(crown.middle(), out)
  Post {
    finding,
    foot: crown.at(crown.middle(), crown.trunk),
    home,
    slope: 0.0,
    outward: crown.outward,
  }
}

view Grid(frame: Frame, pixel: F64) {
  step = frame.grid_step(36.0)
  (first, last) = (frame.bottom / F64(step), (frame.top() - 16.0 * frame.pixel) / F64(step))

  for row in first.ceil().to_int_clamped()..=last.floor().to_int_clamped() {
    start = Point { x: frame.left, y: F64(row * step) }
    <path
      class="grid"
      d={paths.line([start, Point { ..start, x: frame.right() }])}
      stroke-width={pixel}
    />
    if row != 0 {
      <Pin at={start} pixel={pixel} aria-hidden="true">
        <text class="distance" x="6" y="-5">
          "{row.abs() * step} m {if row > 0 { "left" } else { "right" }}"
        </text>
      </Pin>
    }
  }
}

view Canopy(figure: Figure, pixel: F64, ...g) {
  if figure.polygon.is_empty() { return }

  box = geometry.bounds(figure.polygon)
  standing = Footprint {
    ..Footprint(figure.tree),
    left: box.left,
    right: box.right,
    near: figure.crown.aside,
  }
  shape = paths.shape(standing.shape())

  <g
    class="canopy"
    class.inside={viewing.is_inside(figure.id)}
    class.selected={viewing.is_selected(figure.id)}
    data-tree={figure.id}
    ...
  >
    <path class="spread" d={shape} stroke-width={2.0 * figure.crown.padding}/>
    <path class="foliage" d={shape} stroke-width={2.0 * pixel}/>
  </g>
}

view WireFromAbove(corridor: Corridor, pixel: F64) {
  left = widest_swing(corridor)
  swing = paths.shape(left + left.reversed().map(point => Point { ..point, y: -point.y }))

  <path class="clearway" d={swing} stroke-width={2.0 * exact(corridor.limit)}/>
  <path class="swing" d={swing} stroke-width={pixel}/>
  <path class="still" d="M0 0H{corridor.span.length}" stroke-width={1.5 * pixel}/>
}

view SideCutMark(finding: Finding, pixel: F64) {
  side = finding.cut.off_the_side() else return
  crown = Footprint(finding.job.tree)
  line = crown.across_at(exact(side.line))

  <g class="side-cut {finding.job.action.name}" data-tree={finding.id}>
    if not viewing.is_trimmed and finding.job.has_offcut() {
      <path class="slice" d={paths.shape(line + crown.across_at(crown.near).reversed())}/>
    }
    <DashedLine points={line} pixel={pixel}/>
  </g>
}

view Pole(name: Str, x: F64, pixel: F64) {
  <Pin class="pole" at={Point { x, y: 0.0 }} pixel={pixel}>
    <circle r="5"/><text y="-10">{name}</text>
  </Pin>
}
