// The card that's being made, and everything that the page can do to it.
import json { Json }
import storage
import ./materials { Stock }
import ./patterns { Pattern }
import ./project { Move, Project }
import ./scene { Scene }

// A card is kept as its moves, which are far smaller than its dots. It's made again by playing
// them, so nothing that's read from storage can put a dot where the rules wouldn't.
data Saved { moves: List<Move>, stock: Stock }
Saved is Json

live saved = storage.slot(
  "card",
  Saved { moves: patterns.welcome(), stock: :cream },
  on.outside_change: follow_other_tab(),
)

pub var project = Project(@saved.value.moves)
pub var scene = Scene(@project.draft.card)
pub live stock = @saved.value.stock

live is_moving = not @scene.air.is_still()

// For someone who has asked for less motion, a move is over in one frame.
task animate {
  run while @is_moving

  speed = if Window.matches_media("(prefers-reduced-motion: reduce)") { 1000.0 } else { 1.0 }
  var last_frame = await Window.next_frame()
  loop {
    now = await Window.next_frame()
    @scene.advance(speed * (now - last_frame) / 1000.0)
    last_frame = now
  }
}

pub fn play(move: Move) {
  motion = @project.play(move)
  @scene.follow(move, motion, @project.draft.card)
  keep(@stock)
}

pub live can_save = @project.draft.card.stuck_count() > 0
pub live can_tip = not @project.draft.card.loose.is_empty()

pub fn tip() {
  if @can_tip { play(:tip) }
}

pub fn start_over(pattern: Pattern) {
  @project.start_over(pattern.moves())
  @scene.cut_to(@project.draft.card)
  keep(@stock)
}

pub fn undo() {
  @project.undo()
  @scene.cut_to(@project.draft.card)
  keep(@stock)
}

pub fn redo() {
  @project.redo()
  @scene.cut_to(@project.draft.card)
  keep(@stock)
}

pub fn choose_stock(chosen: Stock) { keep(chosen) }

fn keep(chosen: Stock) { @saved.set(Saved { moves: @project.moves(), stock: chosen }) }

fn follow_other_tab() {
  @project.catch_up(@saved.value.moves)
  @scene.cut_to(@project.draft.card)
}
