// Pressing and dragging, with a mouse or a finger.
import test_tabs { BrowserTab, css }
import ./page_helpers { number }

pub type Pointer = mouse | finger

pub const mouse = Pointer.mouse
pub const finger = Pointer.finger

// A place in meters is in the side view, and follows it if it moves. One in pixels is measured from
// the window's corner, and stays there, as a hand would.
pub type Unit = meters | pixels
pub data Place { unit: Unit, x: F64, y: F64 }

pub fn at(x: F64, y: F64) -> Place { Place { unit: :meters, x, y } }

// Where a point of the side view is just now, in pixels.
pub fn on_screen(tab: BrowserTab, x: F64, y: F64) -> Place {
  view_box = tab.attribute(css("#picture"), "viewBox") else panic("the picture has no frame")
  [left, top, width, _] = view_box.split(' ').list().map(number) else panic("a frame has four")
  box = tab.bounding_box(css("#picture"))
  Place {
    unit: :pixels,
    x: box.x + (x - left) * box.width / width,
    y: box.y + (-y - top) * box.width / width,
  }
}

pub fn middle_of(tab: BrowserTab, target: Str) -> Place {
  box = tab.bounding_box(target)
  Place { unit: :pixels, x: box.x + box.width / 2.0, y: box.y + box.height / 2.0 }
}

// A tab takes a place as an element, and an x and a y in that.
fn Place.in_element(self, tab: BrowserTab) -> (Text, F64, F64) {
  if @unit == :meters { return (css("#picture"), @x, -@y) }
  page = tab.bounding_box(css("html"))
  (css("html"), @x - page.x, @y - page.y)
}

pub fn Pointer.move(self, tab: BrowserTab, to: Place) {
  (element, x, y) = to.in_element(tab)
  if self == :finger { tab.finger_move(element, x, y) } else { tab.point_at(element, x, y) }
}

pub fn Pointer.press(self, tab: BrowserTab, on: Place) {
  (element, x, y) = on.in_element(tab)
  if self == :finger { return tab.finger_down(element, x, y) }
  tab.point_at(element, x, y)
  tab.pointer_down()
}

pub fn Pointer.lift(self, tab: BrowserTab) {
  if self == :finger { tab.finger_up() } else { tab.pointer_up() }
}

pub fn Pointer.click(self, tab: BrowserTab, on: Place) {
  @press(tab, on)
  @lift(tab)
}

// Presses at one place and moves to another, without letting go.
pub fn Pointer.pull(self, tab: BrowserTab, from: Place, to: Place) {
  require from.unit == to.unit

  @press(tab, from)
  @move(tab, Place { ..from, x: (from.x + to.x) / 2.0, y: (from.y + to.y) / 2.0 })
  @move(tab, to)
}

pub fn Pointer.drag(self, tab: BrowserTab, from: Place, to: Place) {
  @pull(tab, from, to)
  @lift(tab)
}
