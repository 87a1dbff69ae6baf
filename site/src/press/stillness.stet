// Keeps the pictures still from a press until it's let go, whatever the press or its drag changes.
// press.stet says when each of these is called.
import browser
import ../rules/survey { Survey }
import ../state/document

// A band is a part of the page that may change its height, and so move a picture that's below it.
// app.stet marks them.
const bands = "[data-band], [data-bands] > *"

// The pictures are held for a moment while a press is expected, and then for as long as it lasts.
type Hold = free | expecting(Survey) | pressed(Survey)

var hold = Hold.free

// The survey that the pictures are framed for. A drag's draft is never in it.
pub live survey = match @hold {
  :free => document.saved
  :expecting(held) | :pressed(held) => held
}

// This lasts just long enough to see whether a press follows.
pub action expect_a_press() {
  restart if running

  if @hold is :free {
    fix_heights()
    @hold = :expecting(document.saved)
  }

  await sleep(0ms)
  expect_no_press()
}

pub fn expect_no_press() {
  if @hold is :expecting(_) { release() }
}

// What's below the pointer can't move its picture, and so may go on changing.
pub fn hold_for_a_press_at(y: F64) {
  if @hold is :free { fix_heights() }
  @hold = :pressed(@survey)
  free_bands_below(y)
}

pub fn release() {
  if @hold is :free { return }
  @hold = :free
  free_bands_below(-F64.infinity())
  window.document.body.style.min_height = ""
}

fn fix_heights() {
  for band in window.document.query_selector_all(bands) {
    style = band.as<HTMLElement>()?.style else continue
    style.height = "{band.get_bounding_client_rect().height}px"
    style.overflow = "clip"
  }

  // A page that got shorter would scroll.
  body = window.document.body
  body.style.min_height = "{body.get_bounding_client_rect().height}px"
}

fn free_bands_below(y: F64) {
  for band in window.document.query_selector_all(bands) {
    if band.get_bounding_client_rect().top > y { band.remove_attribute("style") }
  }
}
