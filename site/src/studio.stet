// The card that's being made, and everything that the page can do to it.
import ./project { Move, Project }

pub var project = Project([])

// This goes up whenever the card is swapped for another, so that it's painted afresh.
pub var edition = 0

// This goes up whenever loose dots are taken off the card.
pub var sheddings = 0

pub fn play(move: Move) {
  if @project.play(move) is :shed(_) { @sheddings += 1 }
}

pub live can_tip = not @project.draft.card.loose.is_empty()

pub fn tip() {
  if @can_tip { play(:tip) }
}

pub fn undo() {
  @project.undo()
  @edition += 1
}

pub fn redo() {
  @project.redo()
  @edition += 1
}
