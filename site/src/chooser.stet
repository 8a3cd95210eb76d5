// The dialog for starting a new card.
import ./commands { Choice }
import ./earlier { EarlierCards }
import ./gallery
import ./geometry { card_height, card_width }
import ./keeping { is_worth_keeping }
import ./modal { Modal }
import ./patterns { Pattern }
import ./preview { MovePreview }
import ./studio

pub view NewCardDialog(on.choose: Choice, on.close) {
  // A tab that has been frozen isn't told what the others have stored.
  task list_again { gallery.refresh() }

  <Modal class="chooser" aria-label="New card" on.close={on.close()}>
    <h2>"New card"</h2>
    <div class="offers">
      <div class="patterns">
        for pattern in Pattern.all {
          <button class="plain" aria-label={pattern.label} on.click={on.choose(:pattern(pattern))}>
            <svg
              viewBox="0 0 {card_width} {card_height}"
              aria-hidden="true"
              style.background-color={studio.stock.color}
            >
              for i, move in pattern.moves() key i { <MovePreview move={move}/> }
            </svg>
            <strong>{pattern.label}</strong>
            <small class="muted">{pattern.tip}</small>
          </button>
        }
      </div>
      <EarlierCards on.choose={on.choose(:earlier(value))}/>
    </div>
    <footer>
      <p class="muted">
        if is_worth_keeping(studio.project.moves()) {
          "The card that you have now will be kept in this browser, under Earlier cards."
        } else {
          "The card that you have now is untouched, so it won't be kept."
        }
      </p>
      <button on.click={on.close()}>"Cancel"</button>
    </footer>
  </Modal>
}
