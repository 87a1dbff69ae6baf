// A drag in the side view. It shows as a draft, and is only saved, as one step, when it's let go.
// press.stet says when each step of one is called.
import ../rules/geometry { Point }
import ../rules/grip { Grip, Move }
import ../state/document

// A press that moves by less than this many pixels is a click, and changes nothing.
const slop = 3.0

// `start` is in the window's pixels. A drag on the background has no grip.
data Drag { pointer: Int, start: Point, grip: Grip?, has_moved: Bool = false }

var drag: Drag? = none

// What the last two presses landed on.
var last_grips: (Grip?, Grip?) = (none, none)

pub live is_dragging = @drag is some(drag) and drag.has_moved and drag.grip is not none

// How far the pointer has gone, in pixels.
fn Drag.travel(self, event: PointerEvent) -> Move {
  Move { across: event.client_x - @start.x, up: @start.y - event.client_y }
}

fn Drag.is_click(self, event: PointerEvent) -> Bool {
  travel = @travel(event)
  not @has_moved and travel.across.hypot(travel.up) < slop
}

// A second finger means a pinch, so it calls off the first one's drag.
pub fn begin(pointer: Int, start: Point, grip: Grip?) {
  if @drag is some(drag) and drag.pointer != pointer { return cancel() }
  @drag = Drag { pointer, start, grip }
  @last_grips = (@last_grips.1, grip)
}

// The browser gives a double-click to whatever is under its second click, even if that only
// appeared after the first.
pub fn was_pressed_twice(grip: Grip) -> Bool { @last_grips.0 == grip and @last_grips.1 == grip }

// This goes by how far the pointer has moved, and not by what's under it now. `pixel` is the length
// of one pixel in meters.
pub fn follow(event: PointerEvent, pixel: F64) {
  held = copy (@drag else return)
  if held.pointer != event.id or held.is_click(event) { return }
  @drag = Drag { ..held, has_moved: true }
  grip = held.grip else return
  travel = held.travel(event)
  move = Move { across: travel.across * pixel, up: travel.up * pixel }
  document.preview(survey => grip.move(edit survey, move))
}

// Returns true if it was only a click on the background.
pub fn finish(event: PointerEvent) -> Bool {
  held = @drag.take() else return false
  document.keep_draft()
  held.grip is none and held.is_click(event)
}

pub fn cancel() {
  (@drag, @last_grips) = (none, (none, none))
  document.drop_draft()
}

// An arrow key moves a handle by 10 cm, or by 1 cm with Shift.
pub fn nudge(grip: Grip, event: KeyEvent) {
  step = if event.shift { 0.01 } else { 0.1 }
  move = match event.key {
    "ArrowLeft" => Move { across: -step, up: 0.0 }
    "ArrowRight" => Move { across: step, up: 0.0 }
    "ArrowUp" => Move { across: 0.0, up: step }
    "ArrowDown" => Move { across: 0.0, up: -step }
    else => return
  }

  event.prevent_default()
  event.stop_propagation()
  document.change(survey => grip.move(edit survey, move))
}
