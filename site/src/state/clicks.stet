// The browser gives a click to what's under the pointer when it's let go, or to nothing. This gives
// it to what was pressed, if that has moved since, as it may when the press ends an entry.
import browser
import ../rules/geometry { Point }

// A pointer that has gone this many pixels has been slid off what it pressed.
const reach = 12.0

data Press { element: browser.Element, pointer: Point, place: Point }

var press: Press? = none

// Whether this press has had its click, so that the browser's own would be a stray.
var is_answered = false

fn place_of(element: browser.Element) -> Point {
  box = element.get_bounding_client_rect()
  Point { x: box.x, y: box.y }
}

fn pointer_of(event: MouseEvent) -> Point { Point { x: event.client_x, y: event.client_y } }

fn Press.has_moved(self) -> Bool { place_of(@element) != @place }

fn begin(event: MouseEvent) {
  @is_answered = false
  @press = event.target?.as<browser.Element>().map(element => {
    Press { element, pointer: pointer_of(event), place: place_of(element) }
  })
}

// A finger's mousedown comes once it's lifted, and would open or set a field that's there by then.
fn drop_late_press(event: MouseEvent) {
  held = @press else return
  if held.has_moved() and event.target?.as<browser.Element>() != held.element {
    event.prevent_default()
  }
}

fn end(event: MouseEvent) {
  held = @press.take() else return
  if event.button != 0 or held.pointer.distance_to(pointer_of(event)) >= reach { return }
  if held.has_moved() {
    @is_answered = true
    pass_on(held.element)
  }
}

action pass_on(element: browser.Element) {
  overlap if running

  _ = await element.dispatch_event(MouseEvent("click", bubbles: true, cancelable: true, detail: 1))
}

fn drop_stray_click(event: MouseEvent) {
  if event.is_trusted and event.detail > 0 and replace(edit @is_answered, false) {
    event.prevent_default()
    event.stop_propagation()
  }
}

// A finger's mouseup only comes after a tap, and not after a scroll.
pub fn follow() {
  window.on_pointerdown(event => begin(event), capture: true)
  window.on_mousedown(event => drop_late_press(event), capture: true)
  window.on_mouseup(event => end(event), capture: true)
  window.on_click(event => drop_stray_click(event), capture: true)
}
