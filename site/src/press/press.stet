// A press acts on what it landed on. That takes care, since a press also ends whatever is being
// typed, and saving that entry can move, rescale or remove anything on the page.
//
// This file has the steps of one press, in the order that they come. It hands the work to:
// - typing, which ends an entry
// - stillness, which keeps the pictures still until the press is let go
// - dragging, which moves a part of the side view
// - clicks, which passes a click on to a control that has moved
//
// Steps 4 to 7 are for the side view. The view from above only chooses the tree that's pressed, and
// during an outline, picture/sketch_pad takes the press in their place.
import browser
import ../rules/geometry { Point }
import ../rules/grip { Grip }
import ../state/document
import ../state/viewing
import ./clicks
import ./dragging
import ./stillness
import ./typing

// A pointer that has gone this many pixels has been slid off what it pressed.
const reach = 12.0

// A part of the side view. The wire is gripped wherever it's pressed, which step 5 works out.
pub type Part = wire | grip(Grip)

// `start` is where the pointer went down, in pixels from the window's corner.
data Press { start: Point, part: Part? = none }

var latest = Press { start: Point { x: 0.0, y: 0.0 } }

fn pointer_of(event: MouseEvent) -> Point { Point { x: event.client_x, y: event.client_y } }

// The steps that the window hears of. The others are called from the views.
pub fn follow() {
  window.on_change(_ => leave_field(), capture: true)
  window.on_focusin(_ => stillness.expect_no_press())
  window.on_pointerdown(event => begin(event), capture: true)
  window.on_pointerup(_ => end())
  window.on_pointercancel(_ => end())
  window.on_mousedown(event => clicks.drop_late_press(event), capture: true)
  window.on_mouseup(event => click(event), capture: true)
  window.on_click(event => clicks.drop_stray_click(event), capture: true)
}

// 1. A field is left. A mouse in a picture ends the entry, and has it drawn, before its press is
// even heard of. So the pictures are held whenever a field is left, in case a press follows.
fn leave_field() {
  if window.document.active_element == window.document.body { stillness.expect_a_press() }
}

// 2. The pointer goes down, anywhere on the page.
fn begin(event: MouseEvent) {
  @latest = Press { start: pointer_of(event) }
  clicks.aim(event)
}

// 3. If that's in either picture, they're held still. The press may take away the field that's
// being typed in. A mouse has ended the entry by now, but a finger only would once it's lifted, by
// which time the entry would be lost.
pub fn follow_in_picture(picture: HTMLElement) {
  picture.on_pointerdown(event => {
    if event.button == 0 { stillness.hold_for_a_press_at(event.client_y) }
    typing.end_entry()
  }, capture: true)
}

// 4. In the side view, the part that's under the pointer says what it is.
pub fn land_on(part: Part) { @latest.part = part }

// 5. The press then bubbles up to the <svg>, which knows the `point` that it's at, in meters. One
// that has a grip is kept from the frame round the picture, which would pan.
pub fn take_hold(event: PointerEvent, point: Point) {
  if event.button != 0 { return }
  grip = @latest.part.map(part => grip_on(part, point))
  if grip is some(:tree(id)) { viewing.select(id) }
  if grip is not none { event.stop_propagation() }
  dragging.begin(event.id, @latest.start, grip)
}

fn grip_on(part: Part, point: Point) -> Grip {
  match part {
    :grip(grip) => grip

    // The wire was pressed where it was drawn, and an entry may have tilted the ground since.
    :wire => :wire(document.current.span.point_at(point.x, stillness.survey.span.height_of(point)))
  }
}

// 6. The pointer moves over the side view, in which a pixel is this many meters.
pub fn move(event: PointerEvent, pixel: F64) { dragging.follow(event, pixel) }

// 7. It's let go there, or the browser takes it over. A click on the background chooses no tree.
pub fn let_go(event: PointerEvent) {
  if dragging.finish(event) { viewing.select(none) }
}

pub fn call_off() { dragging.cancel() }

// 8. Wherever it's let go, the pictures catch up with what has changed.
fn end() { stillness.release() }

// 9. Outside the pictures, it's the mousedown that ends an entry. A finger's comes now, though a
// mouse's came right after step 2. An entry can take the whole work list away, which would leave
// nothing to click, so a row puts that off until step 11.
pub fn put_off_entry(event: PointerEvent) {
  if typing.is_under_way() { event.prevent_default() }
}

// 10. The mouseup makes a click. A finger's only comes after a tap, and not after a scroll.
fn click(event: MouseEvent) {
  has_slid = @latest.start.distance_to(pointer_of(event)) >= reach
  if event.button == 0 and not has_slid { clicks.deliver() } else { clicks.call_off() }
}

// 11. A row's click ends the entry that it put off, and lets that be saved before its form goes.
pub action choose_tree(id: Int) {
  queue if running

  typing.end_entry()
  await next_draw()
  viewing.select(id)
}
