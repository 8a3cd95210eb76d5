// The card that's being made, and everything that the page can do to it.
import json { Json }
import storage
import widgets/toasts
import ./card { Card }
import ./cover { most_stencils }
import ./gallery
import ./keeping { Kept, is_worth_keeping }
import ./materials { Stock }
import ./miniature
import ./patterns
import ./project { Move, Project }
import ./scene { Scene }

// A card is saved as its moves, which are far smaller than its dots. It's made again by playing
// them, so nothing that's read from storage can put a dot where the rules wouldn't.
data Saved { moves: List<Move>, stock: Stock }
Saved is Json

live saved = storage.slot(
  "card",
  Saved { moves: patterns.welcome(), stock: :cream },
  on.outside_change: follow_other_tab(),
)

pub var project = Project(@saved.value.moves)
pub var scene = Scene(@project.draft.card)
pub live stock = @saved.value.stock

// What's saved and what's shown are the project's card. Every page test checks these after each
// event.
tested claim @saved.value.moves == @project.moves()
tested claim replay.running or @scene.card == @project.draft.card

live is_moving = not @scene.air.is_still()

// For someone who has asked for less motion, a move is over in one frame.
task animate {
  run while @is_moving

  speed = if Window.matches_media("(prefers-reduced-motion: reduce)") { 1000.0 } else { 1.0 }
  var last_frame = await Window.next_frame()
  loop {
    now = await Window.next_frame()
    @scene.advance(speed * (now - last_frame) / 1000.0)
    last_frame = now
  }
}

// Shows the card being made again. It's played on a spare card, so the project isn't touched.
action replay() {
  skip if running

  var card = Card()
  @scene.cut_to(card)
  for move in @project.moves() {
    await sleep(450ms)
    if move is not :throw(_) { await until @scene.air.flights.is_empty() }
    motion = move.apply(edit card)
    @scene.follow(move, motion, card)
    if move is :tip { await until not @is_moving }
  }

  await until not @is_moving
}

pub live is_replaying = replay.running
pub live can_replay = not @project.draft.moves.is_empty()

pub fn toggle_replay() {
  if replay.running { show_project() } else if @can_replay { replay() }
}

// Ends any replay or animation, and shows the card as it really is.
fn show_project() {
  replay.stop()
  @scene.cut_to(@project.draft.card)
}

pub fn play(move: Move) {
  hear_other_tabs()
  if is_refused(move) { return }
  if replay.running { show_project() }
  motion = @project.play(move)
  save(@stock)
  @scene.follow(move, motion, @project.draft.card)
}

// A stencil needs a shape, and room. This is asked only once the other tabs have been heard, since
// one of them may have just laid the last that fits, or slid or lifted the latest.
fn is_refused(move: Move) -> Bool {
  match move {
    :lay(stencil) if stencil.shape.places().misses_the_card() => true
    :lay(_) if not @project.draft.card.can_lay() => {
      toasts.show(
        "Only {most_stencils} stencils can be down at once. Lift one first.",
        kind: :warning,
      )
      true
    }
    :lift => not @project.draft.card.can_lift()
    :slide(drag) => not @project.draft.card.can_slide(drag)
    else => false
  }
}

pub live can_save = @project.draft.card.stuck_count() > 0
pub live has_stencil = @project.draft.card.has_stencil()
pub live can_tip = not @project.draft.card.loose.is_empty()

pub fn tip() {
  if @can_tip { play(:tip) }
}

// Replaces the card with the one that these moves make, but not until the old one has been stored,
// so that closing the page can't lose it. Returns false if it couldn't be.
pub fn start_over(moves: [Move], color: Stock? = none) -> Bool {
  // This can take seconds, in which another tab may change the old card. So it comes first.
  draft = Project(moves).draft
  is_kept = await put_aside()
  @project.switch_to(draft)
  save(color else @stock)
  show_project()
  is_kept
}

// If another tab changes the card while it's being stored, it's stored again as it then is.
fn put_aside() -> Bool {
  hear_other_tabs()
  loop {
    present = @saved.value
    var is_kept = true
    if is_worth_keeping(present.moves) {
      picture = miniature.of(@project.draft.card, present.stock)
      is_kept = await gallery.add(Kept { moves: present.moves, stock: present.stock, picture })
    }

    await let_news_in()
    hear_other_tabs()
    if @saved.value == present { return is_kept }
  }
}

pub fn undo() {
  hear_other_tabs()
  @project.undo()
  save(@stock)
  show_project()
}

pub fn redo() {
  hear_other_tabs()
  @project.redo()
  save(@stock)
  show_project()
}

pub fn choose_stock(chosen: Stock) {
  hear_other_tabs()
  save(chosen)
}

// This tab may not have been told yet of another's latest moves, and `save` would save over them.
fn hear_other_tabs() { @saved.read_again() }

// A busy tab can't even read what the others have saved meanwhile, until it has paused. This
// question is only asked for the wait, since a timer's would be drawn out in a hidden tab.
fn let_news_in() { _ = await Storage.get_file("card") }

// This saves over whatever another tab has done since it was last heard. So call it before any slow
// work, such as showing the card.
fn save(chosen: Stock) { @saved.set(Saved { moves: @project.moves(), stock: chosen }) }

fn follow_other_tab() {
  @project.catch_up(@saved.value.moves)
  show_project()
}
