// The dialog for starting a new card.
import widgets/dialog
import ./geometry { card_height, card_width }
import ./patterns { Pattern }
import ./preview { MovePreview }
import ./studio

pub view NewCardDialog(on.choose: Pattern, on.close) {
  <dialog.Dialog class="chooser" aria-label="New card" on.close={on.close()}>
    <h2>"New card"</h2>
    <div class="patterns">
      for pattern in Pattern.all {
        <button class="plain" aria-label={pattern.label} on.click={on.choose(pattern)}>
          <svg
            viewBox="0 0 {card_width} {card_height}"
            aria-hidden="true"
            style.background-color={studio.stock.color}
          >
            for i, move in pattern.moves() key i { <MovePreview move={move}/> }
          </svg>
          <strong>{pattern.label}</strong>
          <small class="muted">{pattern.tip}</small>
        </button>
      }
    </div>
    <footer>
      <p class="muted">
        "Undo brings back the card that you have now, until you close or reload this page."
      </p>
      <button on.click={on.close()}>"Cancel"</button>
    </footer>
  </dialog.Dialog>
}
