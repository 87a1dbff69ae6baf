// A sheet over the whole picture, which takes the pointer while a crown is being outlined.
import ../rules/geometry { Point }
import ../state/sketching
import ./frame { Frame }
import ./paths
import ./pin { Pin }

pub view SketchPad(points: [Point], frame: Frame, pixel: F64) {
  <path class="sketch" d={paths.line(points)} stroke-width={2.0 * pixel}/>
  for i, point in points key i {
    <Pin at={point} pixel={pixel}>
      <circle class.first={i == 0} r={if i == 0 { 6 } else { 2 }}/>
    </Pin>
  }
  <rect
    class="pad"
    x={frame.left}
    y={-frame.top()}
    width={frame.width}
    height={frame.height}
    on.pointerdown={
      event.stop_propagation()
      if event.button == 0 { sketching.press(frame.point_at(event)) }
    }
    on.pointermove={sketching.trace(frame.point_at(event), pixel)}
    on.pointerup={sketching.lift(frame.point_at(event), pixel)}
    on.pointercancel={sketching.interrupt()}
  />
}
