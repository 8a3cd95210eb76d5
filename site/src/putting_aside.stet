// Replacing the present card with a new or an earlier one, without losing it.
import widgets/toasts
import ./autosave
import ./gallery
import ./keeping { Kept, is_worth_keeping }
import ./materials { Stock }
import ./miniature
import ./project { Move, Project }
import ./studio

// Replaces the card with the one that these moves make, but not until the old one has been put
// aside, so that closing the page can't lose it.
pub fn replace_card(moves: [Move], color: Stock? = none) {
  // This can take seconds, in which another tab may change the old card. So it comes first.
  draft = Project(moves).draft
  is_kept = await put_aside()
  studio.switch_to(draft, color)
  if not is_kept { warn_of_loss() }
}

// Returns false if the card couldn't be stored. If another tab changes it meanwhile, it's stored
// again as it then is.
fn put_aside() -> Bool {
  loop {
    present = studio.latest_saved()
    var is_kept = true
    if is_worth_keeping(present.moves) {
      picture = miniature.of(studio.project.draft.card, present.stock)
      is_kept = await gallery.add(Kept { moves: present.moves, stock: present.stock, picture })
    }

    await autosave.let_news_in()
    if studio.latest_saved() == present { return is_kept }
  }
}

fn warn_of_loss() {
  toasts.show(
    "Your last card couldn't be kept, as this browser's storage is full or blocked. "
      + "Undo brings it back, until you close or reload this page.",
    kind: :error,
    duration: 0s,
  )
}
