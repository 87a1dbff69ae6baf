// Keeps a picture still from a press until it's let go, whatever the press or its drag changes.
import browser
import ../panels/field
import ../rules/survey { Survey }
import ../state/document

// Each of these may change its height, and has a picture below it.
const bands = ".top-bar, .stage > *"

var held: Survey? = none
var is_pressed = false

// The survey that the pictures are framed for. A drag's draft is never in it.
pub live survey = @held else document.saved

fn hold() {
  if @held is not none { return }
  @held = document.saved
  for band in window.document.query_selector_all(bands) {
    style = band.as<HTMLElement>()?.style else continue
    style.height = "{band.get_bounding_client_rect().height}px"
    style.overflow = "clip"
  }

  // A page that got shorter would scroll.
  body = window.document.body
  body.style.min_height = "{body.get_bounding_client_rect().height}px"
}

fn free_bands_below(y: F64) {
  for band in window.document.query_selector_all(bands) {
    if band.get_bounding_client_rect().top > y { band.remove_attribute("style") }
  }
}

fn release() {
  @is_pressed = false
  if @held.take() is none { return }
  free_bands_below(-F64.infinity())
  window.document.body.style.min_height = ""
}

// A press in a picture may take away the field that's being typed in. A mouse ends the entry
// first, but a finger only does once it's lifted, by which time the entry would be lost.
pub fn hold_under_presses(picture: HTMLElement) {
  picture.on_pointerdown(event => {
    if event.button == 0 {
      hold()
      @is_pressed = true
      free_bands_below(event.client_y)
    }

    field.end_entry()
  }, capture: true)
}

// A mouse's press is only heard of after the entry that it ends has been drawn. So the pictures
// are held whenever a field is left, for just long enough to see whether a press follows.
action hold_for_a_press() {
  restart if running

  hold()
  await sleep(0ms)
  if not @is_pressed { release() }
}

task follow_presses {
  window.on_change(
    _ => if window.document.active_element == window.document.body { hold_for_a_press() },
    capture: true,
  )
  window.on_focusin(_ => if not @is_pressed { release() })
  window.on_pointerup(_ => release())
  window.on_pointercancel(_ => release())
  await sleep(forever)
}
