// The wire in every condition, and the space round it that has to be kept clear.
import ../rules/clearance { Corridor }
import ../rules/meters { exact }
import ../rules/span { Hanging }
import ./paths

// Every wire is drawn in the same number of pieces, so that the browser can ease one into another.
pub fn curve(hanging: Hanging) -> Text { paths.line(hanging.wire.points(56)) }

// A stroke that's twice the limit wide covers just the points that are within the limit.
pub view Zone(corridor: Corridor, ...g) {
  <g fill="none" stroke-width={2.0 * exact(corridor.limit)} stroke-linecap="round" ...>
    for i, hanging in corridor.hangings key i { <path d={curve(hanging)}/> }
  </g>
}

pub view Wires(corridor: Corridor, shown: Hanging, pixel: F64, on.grab) {
  for i, hanging in corridor.hangings key i {
    <path class="other-wire" class.measured={i == 0} d={curve(hanging)} stroke-width={pixel}/>
  }
  <path class="wire" d={curve(shown)} stroke-width={2.5 * pixel}/>
  <path
    class="reach"
    d={curve(corridor.hangings[0])}
    stroke-width={12.0 * pixel}
    on.pointerdown={on.grab()}
    on.pointermove={}
  />
}
