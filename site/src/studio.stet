// The card that's being made, and everything that the page can do to it.
import ./materials { Stock }
import ./patterns { Pattern }
import ./project { Move, Project }
import ./scene { Scene }

pub var project = Project(patterns.welcome())
pub var scene = Scene(@project.draft.card)
pub var stock = Stock.cream

live is_moving = not @scene.air.is_still()

// For someone who has asked for less motion, a move is over in one frame.
task animate {
  run while @is_moving

  speed = if Window.matches_media("(prefers-reduced-motion: reduce)") { 1000.0 } else { 1.0 }
  var last_frame = await Window.next_frame()
  loop {
    now = await Window.next_frame()
    @scene.advance(speed * (now - last_frame) / 1000.0)
    last_frame = now
  }
}

pub fn play(move: Move) {
  motion = @project.play(move)
  @scene.follow(move, motion, @project.draft.card)
}

pub live can_save = @project.draft.card.stuck_count() > 0
pub live can_tip = not @project.draft.card.loose.is_empty()

pub fn tip() {
  if @can_tip { play(:tip) }
}

pub fn start_over(pattern: Pattern) {
  @project.start_over(pattern.moves())
  @scene.cut_to(@project.draft.card)
}

pub fn undo() {
  @project.undo()
  @scene.cut_to(@project.draft.card)
}

pub fn redo() {
  @project.redo()
  @scene.cut_to(@project.draft.card)
}

pub fn choose_stock(chosen: Stock) { @stock = chosen }
