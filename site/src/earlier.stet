// The New card dialog's list of the cards that have been put aside.
import ./gallery

pub view EarlierCards(on.choose: Text) {
  if not gallery.entries.is_empty() {
    <section aria-label="Earlier cards">
      <h3>"Earlier cards"</h3>
      <ul class="earlier">
        for i, entry in gallery.entries {
          <li>
            <button class="plain" on.click={on.choose(entry.id)}>"Earlier card {i + 1}"</button>
          </li>
        }
      </ul>
    </section>
  }
}
