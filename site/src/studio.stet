// The card that's being made, and each change that the page can make to it.
import ./autosave { Saved, autosave }
import ./materials { Stock }
import ./playback
import ./project { Draft, Motion, Move, Project }
import ./refusals { is_refused }

live storage = autosave(on.outside_change: follow_other_tab())

pub var project = Project(@storage.saved.moves)
pub live stock = @storage.saved.stock

// What's saved and what's shown are the project's card. Every page test checks these after each
// event.
tested claim @storage.saved.moves == @project.moves()
tested claim playback.is_replaying or playback.scene.card == @project.draft.card

task show_at_first { show_card() }

fn show_card() { playback.show_card(@project.draft.card) }

pub live can_save = @project.draft.card.stuck_count() > 0
pub live can_tip = not @project.draft.card.loose.is_empty()
pub live can_replay = not @project.draft.moves.is_empty()
pub live has_stencil = @project.draft.card.has_stencil()

// What came of a change, which decides how it's shown. `swapped` puts a whole card in the place of
// the last one.
type Outcome = refused | played(Move, Motion) | swapped | recolored

// Every change goes through here, since this order is what protects a card. The other tabs are
// heard first, so that their moves aren't saved over. Showing is last, since it can be slow, and
// what they did meanwhile would be lost.
fn change_card(make_change: fn() -> Outcome, color: Stock? = none) {
  @storage.hear_other_tabs()
  outcome = make_change()
  if outcome is :refused { return }
  @storage.save(Saved { moves: @project.moves(), stock: color else @stock })
  match outcome {
    :played(move, motion) => playback.show_move(move, motion, @project.draft.card)
    :swapped => show_card()
    :refused | :recolored => {}
  }
}

// A move is judged only once the other tabs have been heard, since one of them may have just laid
// the last stencil that fits, or slid or lifted the latest.
pub fn play(move: Move) {
  change_card(() => {
    if is_refused(move, @project.draft.card) { return :refused }
    :played(move, @project.play(move))
  })
}

pub fn tip() {
  if @can_tip { play(:tip) }
}

pub fn undo() {
  change_card(() => {
    @project.undo()
    :swapped
  })
}

pub fn redo() {
  change_card(() => {
    @project.redo()
    :swapped
  })
}

// The card that this replaces has to have been put aside already.
pub fn switch_to(draft: Draft, color: Stock?) {
  change_card(color: color, () => {
    @project.switch_to(draft)
    :swapped
  })
}

pub fn choose_stock(chosen: Stock) { change_card(() => :recolored, color: chosen) }

// Another tab has saved its change already, so this one only catches up and shows it.
fn follow_other_tab() {
  @project.catch_up(@storage.saved.moves)
  show_card()
}

// The card as it's saved by now, by whichever tab.
pub fn latest_saved() -> Saved {
  @storage.hear_other_tabs()
  @storage.saved
}

pub fn toggle_replay() {
  if playback.is_replaying { show_card() } else if @can_replay { playback.replay(@project.moves()) }
}
