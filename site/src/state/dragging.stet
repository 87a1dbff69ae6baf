// A drag in the picture. It shows as a draft, and is only saved, as one step, when it's let go.
import ../rules/geometry { Point }
import ../rules/grip { Grip, Move }
import ./document

// A press that moves by less than this many pixels is a click, and changes nothing.
const slop = 3.0

// A press on the background has no grip.
data Press { pointer: Int, grip: Grip?, on_screen: Point, has_moved: Bool = false }

var press: Press? = none

// What the last two presses landed on.
var last_grips: (Grip?, Grip?) = (none, none)

pub live is_dragging = @press is some(press) and press.has_moved and press.grip is not none

fn screen_point(event: PointerEvent) -> Point { Point { x: event.client_x, y: event.client_y } }

fn Press.is_click(self, event: PointerEvent) -> Bool {
  not @has_moved and @on_screen.distance_to(screen_point(event)) < slop
}

// A second finger means a pinch, so it calls off the first one's drag.
pub fn begin(event: PointerEvent, grip: Grip?) {
  if @press is some(press) and press.pointer != event.id { return cancel() }
  @press = Press { pointer: event.id, grip, on_screen: screen_point(event) }
  @last_grips = (@last_grips.1, grip)
}

// The browser gives a double-click to whatever is under its second click, even if that only
// appeared after the first.
pub fn was_pressed_twice(grip: Grip) -> Bool { @last_grips.0 == grip and @last_grips.1 == grip }

// This goes by how far the pointer has moved, and not by what's under it now. `pixel` is the length
// of one pixel in meters.
pub fn follow(event: PointerEvent, pixel: F64) {
  held = copy (@press else return)
  if held.pointer != event.id or held.is_click(event) { return }
  @press = Press { ..held, has_moved: true }
  grip = held.grip else return
  (from, to) = (held.on_screen, screen_point(event))
  move = Move { across: (to.x - from.x) * pixel, up: (from.y - to.y) * pixel }
  document.preview(survey => grip.move(edit survey, move))
}

// Returns true if the press was a click on the background.
pub fn finish(event: PointerEvent) -> Bool {
  held = @press.take() else return false
  document.keep_draft()
  held.grip is none and held.is_click(event)
}

pub fn cancel() {
  (@press, @last_grips) = (none, (none, none))
  document.drop_draft()
}

// An arrow key moves a handle by 10 cm, or by 1 cm with Shift.
pub fn nudge(grip: Grip, event: KeyEvent) {
  step = if event.shift { 0.01 } else { 0.1 }
  move = match event.key {
    "ArrowLeft" => Move { across: -step, up: 0.0 }
    "ArrowRight" => Move { across: step, up: 0.0 }
    "ArrowUp" => Move { across: 0.0, up: step }
    "ArrowDown" => Move { across: 0.0, up: -step }
    else => return
  }

  event.prevent_default()
  event.stop_propagation()
  document.change(survey => grip.move(edit survey, move))
}
