// If a double click or a double tap closes a dialog, its second half lands on whatever was under
// it. Stet drops that for a button that's very near, but not for the card.
import browser
import ./hand
import ./vector { Vector }

const double_tap_milliseconds = 500.0
const double_tap_pixels = 40.0

// The time is the event's own, since the page may be too busy to hear of it until much later.
data Touch { place: Vector, time: F64 }

fn Touch.follows(self, tap: Touch) -> Bool {
  @time - tap.time <= double_tap_milliseconds and (@place - tap.place).length() <= double_tap_pixels
}

fn touch_of(event: PointerEvent) -> Touch? {
  if not event.touch and not event.pen { return none }
  Touch { place: Vector { x: event.client_x, y: event.client_y }, time: event.time_stamp }
}

// These are none if that press was by a mouse or a key.
var latest_tap: Touch? = none
var closing_tap: Touch? = none

pub var was_last_by_pointer = false
var is_touch_ignored = false
var has_dialog_just_closed = false

// Call this for the press that closes a dialog.
pub fn ignore_the_rest() {
  @closing_tap = @latest_tap
  @has_dialog_just_closed = true
}

// The page hears of a touch after the card does, so its gesture has already begun.
pub fn pointer_down(event: PointerEvent) {
  @is_touch_ignored =
    (touch_of(event), @closing_tap) is (some(touch), some(tap)) and touch.follows(tap)
  if @is_touch_ignored { hand.lose(event.id) }
}

pub fn pointer_up(event: PointerEvent) {
  @was_last_by_pointer = true
  @latest_tap = touch_of(event)
}

// The browser only counts a click on the card after the press that began its gesture.
pub fn count_click(clicks_in_a_row: Int) {
  if clicks_in_a_row <= 1 { @has_dialog_just_closed = false }
  if @has_dialog_just_closed { hand.cancel() }
}

// These listeners hear each event before any button or dialog does.
task guard_buttons {
  window.on_click(event => hear_click(event), capture: true)
  window.on_keydown(_ => hear_key(), capture: true)
  await until false
}

fn hear_click(event: Event) {
  if not @is_touch_ignored { return }
  @is_touch_ignored = false
  event.stop_propagation()
  event.prevent_default()
}

fn hear_key() {
  @was_last_by_pointer = false
  @latest_tap = none
  @is_touch_ignored = false
}
