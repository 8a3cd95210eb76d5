// The tool that's in hand, and the gesture that it's making. Nothing happens to the card until a
// gesture ends, so one that's interrupted leaves no trace.
import ./figure { Figure }
import ./geometry { Point, card_height, card_width }
import ./kit { Kit, Shelf, Tool }
import ./materials { Amount, Glue, Nozzle, Paper }
import ./playback
import ./stencil { Cut }
import ./studio
import ./vector { distance }

// Smaller moves than this are left out of a path, which smooths it and keeps it short. A slide
// counts every unit.
const least_move = 5.0

// The keyboard acts as one more pointer, with an id that no real one has.
const keyboard = -1
const key_step = 15

data Gesture { pointer: Int, path: List<Point> }

pub var kit = Kit {}
var gesture: Gesture? = none

// Where the hand is, if it's over the card.
pub var position: Point? = none

// From when the keyboard comes to the card, until the focus leaves or a pointer is pressed.
var is_aiming_by_key = false

pub live is_pressing = @gesture is not none

// The move that letting go would make, or that a click or Space would.
pub live preview = match @gesture {
  some(gesture) => @kit.move_along(gesture.path, 0)
  none if @position is not none or @is_aiming_by_key => @kit.move_along([@key_position], 0)
  none => none
}

// Choosing anything from a shelf also picks up that shelf's tool.
pub fn pick_up(tool: Tool) {
  cancel()
  @kit.tool = tool
}

pub fn choose_glue(glue: Glue) {
  pick_up(:bottle)
  @kit.glue = glue
}

pub fn choose_nozzle(nozzle: Nozzle) {
  pick_up(:bottle)
  @kit.nozzle = nozzle
}

pub fn choose_figure(shelf: Shelf, figure: Figure) {
  pick_up(shelf.tool)
  @kit.motif(shelf).figure = figure
}

pub fn set_words(shelf: Shelf, words: Str) {
  choose_figure(shelf, :words)
  @kit.motif(shelf).words = words
}

pub fn choose_paper(paper: Paper) {
  pick_up(:confetti)
  @kit.choose_paper(paper)
}

pub fn choose_amount(amount: Amount) {
  pick_up(:confetti)
  @kit.amount = amount
}

pub fn set_mixing(is_mixing: Bool) {
  pick_up(:confetti)
  @kit.set_mixing(is_mixing)
}

pub fn choose_cut(cut: Cut) {
  pick_up(:stencil)
  @kit.cut = cut
}

// A second finger is ignored while the first is down. During a replay, a press only ends it, since
// what was aimed at isn't the card as it really is.
pub fn press(pointer: Int, point: Point) {
  @is_aiming_by_key = pointer == keyboard
  if playback.is_replaying { return studio.toggle_replay() }
  if @gesture is some(gesture) and gesture.pointer != pointer { return }
  @position = point
  @gesture = Gesture { pointer, path: [point] }
}

pub fn move_to(pointer: Int, point: Point) {
  if edit @gesture is some(gesture) {
    if gesture.pointer != pointer { return }
    if @kit.tool == :slide
        or (gesture.path.last() is some(last) and distance(last, point) >= least_move) {
      gesture.path.push(point)
    }
  }

  @position = point
}

// A pointer may be let go a little way from where it was last heard of, which matters to a slide.
pub fn release(pointer: Int, point: Point) {
  if @gesture?.pointer != pointer { return }
  if @kit.tool == :slide { move_to(pointer, point) }
  finished = @gesture.take() else return
  seed = u32.wrap(Random.below(1 << 32))
  if @kit.move_along(finished.path, seed) is some(move) { studio.play(move) }
}

// The browser has taken this pointer back, as when a call comes in or a palm is rejected.
pub fn lose(pointer: Int) {
  if @gesture?.pointer == pointer { cancel() }
}

pub fn cancel() { @gesture = none }

// A mouse that wanders off mustn't disturb a line that the keyboard is drawing.
pub fn leave() {
  if @gesture is none { @position = none }
}

pub fn gain_focus(is_by_key: Bool) { @is_aiming_by_key = is_by_key }

pub fn lose_focus() {
  cancel()
  @is_aiming_by_key = false
}

live key_position = @position else Point { x: card_width / 2, y: card_height / 2 }

// The arrow keys move the hand, and Space or Enter is its button. With Shift they move it by a
// single unit, so that it can go wherever a mouse can.
pub fn key_down(event: KeyEvent) {
  if event.ctrl or event.meta or event.alt { return }
  step = if event.shift { 1 } else { key_step }
  match event.key {
    "ArrowLeft" => nudge(-step, 0)
    "ArrowRight" => nudge(step, 0)
    "ArrowUp" => nudge(0, -step)
    "ArrowDown" => nudge(0, step)
    " " | "Enter" => if not event.repeat { press(keyboard, @key_position) }
    else => return
  }

  event.prevent_default()
}

pub fn key_up(event: KeyEvent) {
  if event.key is " " | "Enter" { release(keyboard, @key_position) }
}

fn nudge(across: Int, down: Int) {
  move_to(keyboard, Point {
    x: (@key_position.x + across).clamp(0, card_width - 1),
    y: (@key_position.y + down).clamp(0, card_height - 1),
  })
}
