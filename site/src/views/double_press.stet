// The first half of a double click or tap may put the desk's console under the pointer, and the
// rest isn't meant for it. Stet drops a second click on a button, but a fader or a slider acts once
// it's pressed, and a finger may land too far off for Stet.
import browser

// This is in milliseconds, from the end of one press to the start of the next.
const longest_gap = 500.0

// The time is on the page's clock, which in a test isn't the browser's.
data Release { place: MouseEvent, time: F64 }

// The end of the latest press that wasn't meant for the console.
var elsewhere: Release? = none

// Whether the press that's under way on the console is the rest of that one.
pub var is_dropping = false

fn is_on(event: PointerEvent, selector: Literal) -> Bool {
  browser.event_of(event.handle)?.target?.as<browser.Element>()?.closest(selector) is not none
}

// This hears the end of every press on the page.
pub fn note_release(event: PointerEvent) {
  place = browser.event_of(event.handle)?.as<MouseEvent>() else return
  if @is_dropping or not is_on(event, ".console") {
    @elsewhere = Release { place, time: event.time_stamp }
  }

  @is_dropping = false
}

// A finger's second press may land further from its first than a mouse's.
pub fn is_stray(event: PointerEvent) -> Bool {
  first = @elsewhere else return false
  reach = if event.touch or event.pen { 48.0 } else { 10.0 }
  if event.time_stamp - first.time >= longest_gap { return false }
  (event.client_x - first.place.client_x).hypot(event.client_y - first.place.client_y) <= reach
}

// This keeps a stray press from the browser's own sliders, and from moving the focus. A finger's
// has to be stopped again as its touch starts.
pub fn screen_press(event: PointerEvent) {
  // A click on a button is left to Stet, since reading its position moves a page test to Chromium.
  @is_dropping = (event.touch or not is_on(event, "button")) and is_stray(event)
  if @is_dropping { event.prevent_default() }
}

// A button whose click is dropped would still get the focus, and then Space would press it.
pub fn keep_focus(event: PointerEvent) {
  if event.click_count > 1 and is_on(event, "button") { event.prevent_default() }
}
