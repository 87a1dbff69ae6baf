// What stays still behind and under the trees.
import ../rules/geometry { Point }
import ../rules/span { Span }
import ./frame { Frame }
import ./paths
import ./pin { Pin }

// The ground, or a line that's level with it, across the whole picture.
fn across(span: Span, frame: Frame, height: F64) -> List<Point> {
  [span.point_at(frame.left, height), span.point_at(frame.right(), height)]
}

fn filled_below(points: [Point], frame: Frame) -> Text {
  corners = [Point { x: frame.right(), y: frame.bottom }, Point { x: frame.left, y: frame.bottom }]
  paths.shape(points + corners)
}

// A rolling skyline that's about this many pixels high.
fn hills(span: Span, frame: Frame, pixels: F64, phase: F64) -> Text {
  ridge = List.filled_by(61, i => {
    share = F64(i) / 60.0
    swell = 1.0 + 0.35 * (share * 7.0 + phase).sin() + 0.15 * (share * 17.0 + phase * 2.0).sin()
    span.point_at(frame.left + share * frame.width, pixels * swell * frame.pixel)
  })

  filled_below(ridge, frame)
}

// The sky warms with the wire, from nothing at 10 °C to a full glow at 80 °C.
pub view Sky(frame: Frame, celsius: Int) {
  warmth = (F64(celsius - 10) / 70.0).clamp(0.0, 1.0)

  <linearGradient id="heat" x2="0" y2="1">
    <stop class="glow" offset="0.1" stop-opacity="0"/>
    <stop class="glow" offset="0.85"/>
  </linearGradient>
  <rect
    class="heat"
    x={frame.left}
    y={-frame.top()}
    width={frame.width}
    height={frame.height}
    opacity={warmth}
  />
}

pub view Backdrop(span: Span, frame: Frame, pixel: F64) {
  step = frame.grid_step(60.0)
  highest = (frame.top() - span.ground_at(frame.left) - 20.0 * frame.pixel).to_int_clamped(0, 1000)

  <g aria-hidden="true">
    <path class="hills far" d={hills(span, frame, frame.height / frame.pixel * 0.17, 0.5)}/>
    <path class="hills" d={hills(span, frame, frame.height / frame.pixel * 0.08, 3.0)}/>
    for row in 1..=(highest / step) {
      line = across(span, frame, F64(row * step))
      <path class="grid" d={paths.line(line)} stroke-width={pixel}/>
      <Pin at={line[0]} pixel={pixel}>
        <text class="height" x="6" y="-5">"{row * step} m"</text>
      </Pin>
    }
  </g>
}

pub view Ground(span: Span, frame: Frame, pixel: F64) {
  surface = across(span, frame, 0.0)
  ends = span.straight_wire()

  <g aria-hidden="true">
    <path class="soil" d={filled_below(surface, frame)}/>
    <path class="grass" d={paths.line(surface)} stroke-width={5.0 * frame.pixel}/>
    <Pole name="A" top={ends.left} foot={span.point_at(0.0, 0.0)} pixel={pixel}/>
    <Pole name="B" top={ends.right} foot={span.point_at(ends.right.x, 0.0)} pixel={pixel}/>
  </g>
}

// `top` is where the wire is tied, on an insulator above the crossarm.
view Pole(name: Str, top: Point, foot: Point, pixel: F64) {
  arm = top.raised(-0.45)
  (left, right) = (Point { ..arm, x: arm.x - 0.8 }, Point { ..arm, x: arm.x + 0.8 })

  <path class="timber" d={paths.line([foot, arm])} stroke-width={max(0.32, 2.0 * pixel)}/>
  <path class="timber" d={paths.line([left, right])} stroke-width={max(0.16, pixel)}/>
  <path class="timber" d={paths.line([left, arm.raised(-0.9), right])} stroke-width="0.06"/>
  <path class="insulator" d={paths.line([arm, top])} stroke-width="0.24"/>
  <Pin at={top} pixel={pixel}><text class="pole" y="-14">{name}</text></Pin>
}
