// When a dialog comes or goes, a press can land on something that it wasn't meant for. It may be
// the second half of a double click or tap, which Stet drops only for a button that's very near. Or
// it may have begun before the screen showed the change. These stray presses do nothing.
import browser
import ./hand
import ./vector { Vector }

const double_tap_milliseconds = 500.0
const double_tap_pixels = 40.0

// The time is the event's own, since the page may be too busy to hear of it until much later.
data Touch { place: Vector, time: F64 }

fn Touch.follows(self, tap: Touch) -> Bool {
  @time - tap.time <= double_tap_milliseconds and (@place - tap.place).length() <= double_tap_pixels
}

fn touch_of(event: PointerEvent) -> Touch? {
  if not event.touch and not event.pen { return none }
  Touch { place: Vector { x: event.client_x, y: event.client_y }, time: event.time_stamp }
}

// These are none if that press was by a mouse or a key.
var latest_tap: Touch? = none
var first_half: Touch? = none

pub var was_last_by_pointer = false
var is_by_mouse = false
var is_press_ignored = false
var is_double_click_ignored = false

// If the latest press turns out to be half of a double click or tap, the other half does nothing.
pub fn ignore_the_rest() {
  @first_half = @latest_tap
  @is_double_click_ignored = true
}

// Dialogs are counted in the document, so that none is missed, whoever opens or closes it.
var open_dialogs = 0

task watch_dialogs {
  MutationObserver(_ => count_dialogs()).observe(document, child_list: true, subtree: true)
  await until false
}

fn count_dialogs() {
  count = document.query_selector_all("dialog").size
  if count == @open_dialogs { return }
  @open_dialogs = count
  ignore_the_rest()
  wait_for_the_screen()

  // A finger that's down, or whose click has yet to be heard, was put on what was there before.
  @is_press_ignored = true
}

// When the screen showed the latest change of dialogs. It's none until it has.
var shown_at: F64? = 0.0

// The first frame draws the change, and the second can't begin until that's done. A frame's own
// time won't do, since it may be from before the page was busy.
action wait_for_the_screen() {
  restart if running

  @shown_at = none
  for _ in 0..2 { _ = await Window.next_frame() }
  @shown_at = window.performance.now()
}

fn is_too_early(time: F64) -> Bool { time < (@shown_at else window.performance.now()) }

// Whether this pointerdown was meant for something other than what it has landed on.
pub fn is_stray(event: PointerEvent) -> Bool {
  is_too_early(event.time_stamp)
    or ((touch_of(event), @first_half) is (some(second), some(first)) and second.follows(first))
}

// Only these two keys press a dialog's buttons. Any other can be typed ahead.
pub fn is_stray_key(event: KeyEvent) -> Bool {
  event.key is " " | "Enter" and is_too_early(event.time_stamp)
}

// A Dialog keeps this event from the page, so each one has to pass it on.
pub fn pointer_down(event: PointerEvent) {
  @is_by_mouse = touch_of(event) is none
  @is_press_ignored = is_stray(event)
}

pub fn pointer_up(event: PointerEvent) {
  @was_last_by_pointer = true
  @latest_tap = touch_of(event)
}

// These listeners hear each event before the card, any button or any dialog does.
task guard_presses {
  window.on_pointerdown(_ => @is_press_ignored = false, capture: true)
  window.on_mousedown(event => hear_mouse_down(event), capture: true)
  window.on_click(event => hear_click(event), capture: true)
  window.on_keydown(_ => hear_key(), capture: true)
  await until false
}

// The browser only counts a click after its pointerdown, which may have begun a gesture.
fn hear_mouse_down(event: MouseEvent) {
  if event.detail <= 1 { @is_double_click_ignored = false }
  if @is_by_mouse and @is_double_click_ignored {
    @is_press_ignored = true
    hand.cancel()
  }

  if @is_press_ignored { swallow(event) }
}

// A click that no pointer made, such as a key's, has a count of 0.
fn hear_click(event: MouseEvent) {
  if @is_press_ignored and event.detail > 0 { swallow(event) }
}

fn hear_key() {
  @was_last_by_pointer = false
  @latest_tap = none
}

fn swallow(event: Event) {
  event.stop_propagation()
  event.prevent_default()
}
