// The card that's being made, and everything that the page can do to it.
import ./project { Move, Project }

pub var project = Project([])

// This goes up whenever the card is swapped for another, so that it's painted afresh.
pub var edition = 0

pub fn play(move: Move) { _ = @project.play(move) }

pub fn undo() {
  @project.undo()
  @edition += 1
}

pub fn redo() {
  @project.redo()
  @edition += 1
}
