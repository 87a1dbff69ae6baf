// The browser gives a click to what's under the pointer when it's let go, or to nothing. This gives
// it to what was pressed, if that has moved since. press.stet says when each of these is called.
import browser
import ../rules/geometry { Point }

// What was pressed, and where it was then.
data Target { element: browser.Element, place: Point }

var target: Target? = none

// Whether this press has had its click, so that the browser's own would be a stray.
var is_answered = false

fn place_of(element: browser.Element) -> Point {
  box = element.get_bounding_client_rect()
  Point { x: box.x, y: box.y }
}

fn Target.has_moved(self) -> Bool { place_of(@element) != @place }

pub fn aim(event: MouseEvent) {
  @is_answered = false
  @target =
    event.target?.as<browser.Element>().map(element => Target { element, place: place_of(element) })
}

// A finger's mousedown comes once it's lifted, and would open or set a field that's there by then.
pub fn drop_late_press(event: MouseEvent) {
  pressed = @target else return
  if pressed.has_moved() and event.target?.as<browser.Element>() != pressed.element {
    event.prevent_default()
  }
}

pub fn call_off() { @target = none }

// What hasn't moved gets the browser's own click.
pub fn deliver() {
  pressed = @target.take() else return
  if pressed.has_moved() {
    @is_answered = true
    pass_on(pressed.element)
  }
}

// This needs Navigation, which package.stet lets no other module use.
action pass_on(element: browser.Element) {
  overlap if running

  _ = await element.dispatch_event(MouseEvent("click", bubbles: true, cancelable: true, detail: 1))
}

pub fn drop_stray_click(event: MouseEvent) {
  if event.is_trusted and event.detail > 0 and replace(edit @is_answered, false) {
    event.prevent_default()
    event.stop_propagation()
  }
}
