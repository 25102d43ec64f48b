// When a click closes a dialog or a toast, the rest of a double click lands on whatever lay behind.
// Stet drops that second click, but not the press that comes before it, which is dealt with here.
import browser

// A finger's press doesn't say whether it's the second of a pair, so that's judged by these.
const double_tap_ms = 500.0
const double_tap_pixels = 40.0

data Tap { x: F64, y: F64, time: F64 }

// The dialog or the toast's button that the last real press was on, and its tap, if it was one.
var pressed_popup: Element? = none
var last_tap: Tap? = none

// Whether the latest press is the rest of such a double click. Whatever acts on the pointer's own
// events has to ask this. For a mouse it's only known just after the pointerdown.
pub var is_stray = false

pub fn ignore_stray_presses(page: HTMLElement) {
  page.on_pointerdown(event => @is_stray = is_second_tap(event) and is_behind(event), capture: true)
  page.on_pointerup(event => note_press(event), capture: true)

  // These two are what would move a slider, open a list, take the focus or select a word.
  page.on_touchstart(event => if @is_stray { event.prevent_default() }, capture: true)
  page.on_mousedown(event => {
    if event.detail > 1 and is_behind(event) { @is_stray = true }
    if @is_stray { event.prevent_default() }
  }, capture: true)
}

fn note_press(event: browser.PointerEvent) {
  if @is_stray { return }
  @pressed_popup = popup_under(event)
  @last_tap = tap_of(event)
}

fn is_behind(event: MouseEvent) -> Bool {
  @pressed_popup is not none and popup_under(event) != @pressed_popup
}

fn popup_under(event: MouseEvent) -> Element? {
  (try event.target?.as<Element>()).closest("dialog, .toast button")
}

fn is_second_tap(event: browser.PointerEvent) -> Bool {
  (some(first), some(second)) = (@last_tap, tap_of(event)) else return false
  second.time - first.time <= double_tap_ms
    and (second.x - first.x).hypot(second.y - first.y) <= double_tap_pixels
}

fn tap_of(event: browser.PointerEvent) -> Tap? {
  if event.pointer_type == "mouse" { return none }
  Tap { x: event.client_x, y: event.client_y, time: event.time_stamp }
}
