// The wire in every condition, and the space round it that has to be kept clear.
import ../press/press
import ../rules/clearance { Corridor }
import ../rules/meters { exact }
import ../rules/span { Hanging, measured_position }
import ../rules/wire { Wire }
import ./paths

// Every wire is drawn in the same number of pieces, so that the browser can ease one into another.
pub const pieces = 56

fn curve(wire: Wire) -> Text { paths.line(wire.points(pieces)) }

// Each shape is all that the wire passes through from as measured to one condition, or as it rises
// in its swing. A stroke that's twice the limit wide adds just the points that are within the
// limit.
pub view Zone(corridor: Corridor, ...g) {
  back = corridor.measured_wire().points(pieces).reversed()

  <g stroke-width={2.0 * exact(corridor.limit)} stroke-linejoin="round" ...>
    for i, hanging in corridor.hangings key i {
      <path d={paths.shape(hanging.wire.points(pieces) + back)}/>
      for j, sweep in hanging.sweeps key j {
        <path class="risen" d={paths.shape(sweep.side_view())}/>
      }
    }
  </g>
}

pub view Wires(corridor: Corridor, shown: Hanging, pixel: F64) {
  for i, hanging in corridor.hangings key i {
    <path
      class="other-wire"
      class.measured={i == measured_position}
      d={curve(hanging.wire)}
      stroke-width={pixel}
    />
  }
  <path class="wire" d={curve(shown.wire)} stroke-width={2.5 * pixel}/>
  <path
    class="reach"
    d={curve(corridor.measured_wire())}
    stroke-width={12.0 * pixel}
    on.pointerdown={press.land_on(:wire)}
    on.pointermove={}
  />
}
