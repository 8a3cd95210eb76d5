// What several presses of Undo and Redo do, one after another. Only claims use this.
import extra/undo { History }

// Stet's History keeps its steps private, so no claim can speak of them all at once. The prover has
// to follow each Undo in turn, and soon grows slow. project.tests goes all the way back.
pub const proved_undos = 4

pub data Timeline<T: Copy> { now: T, history: History<T> }

pub fn Timeline.recorded(self, next: T) -> Timeline<T> {
  var history = @history
  history.record(@now)
  Timeline { now: next, history }
}

pub fn Timeline.undone(self) -> Timeline<T> {
  var after = self
  after.history.undo(edit after.now)
  after
}

pub fn Timeline.redone(self) -> Timeline<T> {
  var after = self
  after.history.redo(edit after.now)
  after
}

pub spec fn Timeline.back(self, undos: Int) -> Timeline<T> {
  if undos <= 0 { self } else { @back(undos - 1).undone() }
}

// A new step puts the earlier ones one Undo further back, and changes none of them. The limit is
// the project's own, since the prover doesn't manage this for a history of any length.
pub proof fn steps_are_kept<T: Copy>(timeline: Timeline<T>, next: T) {
  require timeline.history.max_steps == 500
  claim every undos in 0..proved_undos {
    identical(timeline.recorded(next).back(undos + 1).now, timeline.back(undos).now)
  } by {
    cases undos
  }
}
