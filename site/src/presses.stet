// When a dialog comes or goes, a press can land on something that it wasn't meant for. Such a stray
// press does nothing. `Press.is_stray` is the rule, and the rest of this file gathers its facts and
// carries it out.
import browser
import ./hand
import ./vector { Vector }

const double_tap_milliseconds = 500.0
const double_tap_pixels = 40.0

// Where and when a finger or a pen was. The time is the event's own, since the page may be too busy
// to hear of it until much later.
data Touch { place: Vector, time: F64 }

// A press with no `touch` is the mouse's. `changes_before` is the screen's count when the press was
// heard, and `clicks` is the browser's, which is 2 for the second half of a double click.
data Press { changes_before: Int, is_early: Bool = false, touch: Touch? = none, clicks: Int = 1 }

// How many dialogs are open, how often that has changed, and when the screen showed the latest
// change. That's none until it has.
data Screen { dialogs: Int = 0, changes: Int = 0, shown_at: F64? = 0.0 }

// The press that last opened or closed a dialog. `tap` is none if it wasn't a tap, and
// `is_in_this_run` lasts until the browser starts to count clicks afresh.
data FirstHalf { tap: Touch? = none, is_in_this_run: Bool = false }

var latest_press = Press { changes_before: 0 }
var latest_tap: Touch? = none
var screen = Screen {}
var first_half = FirstHalf {}

// A press is stray if it began before the screen showed that a dialog had come or gone, if one has
// come or gone since, or if it's the second half of a double tap or click that made that happen.
// Stet drops a second half by itself only for a button that's very near the first.
fn Press.is_stray(self, now: Screen, first: FirstHalf) -> Bool {
  @is_early or @changes_before != now.changes or @is_second_tap(first) or @is_second_click(first)
}

fn Press.is_second_tap(self, first: FirstHalf) -> Bool {
  (some(touch), some(tap)) = (@touch, first.tap) else return false
  touch.time - tap.time <= double_tap_milliseconds
    and (touch.place - tap.place).length() <= double_tap_pixels
}

fn Press.is_second_click(self, first: FirstHalf) -> Bool {
  @touch is none and @clicks > 1 and first.is_in_this_run
}

fn is_early(time: F64) -> Bool { time < (@screen.shown_at else window.performance.now()) }

// The card acts on a pointerdown, so it has to ask. A button's stray click never reaches it.
pub fn is_stray(event: PointerEvent) -> Bool { press_of(event).is_stray(@screen, @first_half) }

// Only these two keys press a dialog's buttons. Any other can be typed ahead.
pub fn is_stray_key(event: KeyEvent) -> Bool {
  event.key is " " | "Enter" and is_early(event.time_stamp)
}

// If the latest press turns out to be the first half of a double tap or click, the second is stray.
pub fn ignore_second_half() {
  @first_half = FirstHalf { tap: @latest_tap, is_in_this_run: true }
}

// Dialogs are counted in the document, so that none is missed, whoever opens or closes it.
task watch_dialogs {
  MutationObserver(_ => count_dialogs()).observe(document, child_list: true, subtree: true)
  await until false
}

fn count_dialogs() {
  dialogs = document.query_selector_all("dialog").size
  if dialogs == @screen.dialogs { return }
  @screen = Screen { dialogs, changes: @screen.changes + 1, shown_at: none }
  ignore_second_half()
  wait_for_the_screen()
}

// The first frame draws the change, and the second can't begin until that's done. A frame's own
// time won't do, since it may be from before the page was busy.
action wait_for_the_screen() {
  restart if running

  for _ in 0..2 { _ = await Window.next_frame() }
  @screen.shown_at = window.performance.now()
}

// The page and each Modal call these. A listener can't do their job, since in a page test only a
// handler's event has the page's own time.
pub fn pointer_down(event: PointerEvent) { @latest_press = press_of(event) }
pub fn pointer_up(event: PointerEvent) { @latest_tap = touch_of(event) }

fn press_of(event: PointerEvent) -> Press {
  Press {
    changes_before: @screen.changes,
    is_early: is_early(event.time_stamp),
    touch: touch_of(event),
  }
}

fn touch_of(event: PointerEvent) -> Touch? {
  if not event.touch and not event.pen { return none }
  Touch { place: Vector { x: event.client_x, y: event.client_y }, time: event.time_stamp }
}

// These listeners hear each event before the card, any button or any dialog does.
task guard_presses {
  // A press that no handler hears mustn't be taken for the one before it.
  window.on_pointerdown(
    _ => @latest_press = Press { changes_before: @screen.changes },
    capture: true,
  )
  window.on_mousedown(event => hear_mouse_down(event), capture: true)
  window.on_click(event => hear_click(event), capture: true)
  window.on_keydown(_ => @latest_tap = none, capture: true)
  await until false
}

// The browser only counts a click after its pointerdown, which may have begun a gesture.
fn hear_mouse_down(event: MouseEvent) {
  @latest_press.clicks = event.detail
  if event.detail <= 1 { @first_half.is_in_this_run = false }
  if @latest_press.is_second_click(@first_half) { hand.cancel() }
  swallow_if_stray(event)
}

// A click that no pointer made, such as a key's, has a count of 0.
fn hear_click(event: MouseEvent) {
  if event.detail > 0 { swallow_if_stray(event) }
}

fn swallow_if_stray(event: Event) {
  if not @latest_press.is_stray(@screen, @first_half) { return }
  event.stop_propagation()
  event.prevent_default()
}
