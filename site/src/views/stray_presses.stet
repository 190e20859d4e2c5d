// The first half of a double click or tap may put the desk's console under the pointer. The rest of
// it is a stray press, which isn't meant for the console, and is stopped here.
//
// A new button or field needs only to be inside the Guard. A control that acts as soon as it's
// pressed, as a fader does, has to be a PressTarget too.
//
//   A stray press on      by a mouse or a pen is stopped by      and by a finger
//   a PressTarget         its own test                           the same
//   a slider or a field   drop_if_stray                          that, and drop_touch
//   a button              Stet itself, and keep_focus            drop_if_stray and drop_touch
import browser

// This is in milliseconds, from the end of one press to the start of the next.
const longest_gap = 500.0

// The time is on the page's clock, which in a test isn't the browser's.
data Release { place: MouseEvent, time: F64 }

// The end of the latest press that wasn't meant for the console.
var elsewhere: Release? = none

// Whether the press that's under way on the console is the rest of that one.
var is_dropping = false

// This goes around the whole page, to hear where each press ends.
pub view Lookout(children: view(), ...div) {
  <div ... on.pointerup={note_release(event)}>children()</div>
}

// This goes around the console's controls.
pub view Guard(children: view(), ...section) {
  <section
    ...
    data-guarded=""
    on.pointerdown={drop_if_stray(event)}
    on.touchstart={drop_touch(event)}
    on.mousedown={keep_focus(event)}
  >
    children()
  </section>
}

// This raises `on.press` for a press that's meant. It hears one before the Guard around it does.
pub view PressTarget(children: view(), on.press: PointerEvent, ...div) {
  <div ... on.pointerdown={if not is_stray(event) { on.press(event) }}>
    children()
  </div>
}

fn is_on(event: PointerEvent, selector: Literal) -> Bool {
  browser.event_of(event.handle)?.target?.as<browser.Element>()?.closest(selector) is not none
}

fn note_release(event: PointerEvent) {
  place = browser.event_of(event.handle)?.as<MouseEvent>() else return
  if @is_dropping or not is_on(event, "[data-guarded]") {
    @elsewhere = Release { place, time: event.time_stamp }
  }

  @is_dropping = false
}

// A finger's second press may land further from its first than a mouse's.
fn is_stray(event: PointerEvent) -> Bool {
  first = @elsewhere else return false
  reach = if event.touch or event.pen { 48.0 } else { 10.0 }
  if event.time_stamp - first.time >= longest_gap { return false }
  (event.client_x - first.place.client_x).hypot(event.client_y - first.place.client_y) <= reach
}

// This keeps a stray press from the browser's own sliders, and from moving the focus.
fn drop_if_stray(event: PointerEvent) {
  // A click on a button is left to Stet, since reading its position moves a page test to Chromium.
  // A tap can't be, since it may land too far off for Stet.
  @is_dropping = (event.touch or not is_on(event, "button")) and is_stray(event)
  if @is_dropping { event.prevent_default() }
}

// A finger's press has to be stopped again as its touch starts.
fn drop_touch(event: BasicEvent) {
  if @is_dropping { event.prevent_default() }
}

// A button whose click Stet drops would still get the focus, and then Space would press it.
fn keep_focus(event: PointerEvent) {
  if event.click_count > 1 and is_on(event, "button") { event.prevent_default() }
}
