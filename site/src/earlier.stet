// The New card dialog's list of the cards that have been put aside.
import browser
import icons { Icon }
import widgets/dialog
import widgets/toasts
import ./gallery
import ./materials { Stock }
import ./miniature
import ./paint

pub action ask_to_remove(id: Text) {
  skip if running

  is_agreed = await dialog.confirm(
    "Remove this earlier card?",
    detail: "Undo won't put it back in the list.",
    accept: "Remove it",
    decline: "Keep it",
    is_destructive: true,
  )

  if is_agreed and not await gallery.remove(id) {
    toasts.show("That card couldn't be removed.", kind: :error)
  }
}

const tiles_a_frame = 40

pub view EarlierCards(on.choose: Text) {
  var drawn = tiles_a_frame

  // A thousand tiles at once would hold up the dialog for most of a second.
  task draw_the_rest {
    run while @drawn < gallery.entries.size

    loop {
      _ = await Window.next_frame()
      @drawn += tiles_a_frame
    }
  }

  if not gallery.entries.is_empty() {
    <section aria-label="Earlier cards">
      <h3>"Earlier cards"</h3>
      <ul class="earlier" tabindex="-1">
        for i, entry in gallery.entries[..min(@drawn, gallery.entries.size)] {
          <Tile id={entry.id} number={i + 1} on.choose={on.choose(entry.id)}/>
        }
      </ul>
    </section>
  }
}

view Tile(id: Str, number: Int, on.choose) {
  var is_in_sight = false
  var stock: Stock? = none
  var is_unreadable = false

  // A card isn't read until it's scrolled to, so a long list opens as quickly as a short one.
  fn load(canvas: HTMLCanvasElement) {
    IntersectionObserver(changes => {
      if changes.any(change => change.is_intersecting) { @is_in_sight = true }
    }).observe(canvas)

    await until @is_in_sight
    kept = await gallery.read(id) else {
      @is_unreadable = true
      return
    }

    @stock = kept.stock
    await paint.now_and_after_restarts(canvas, () => await miniature.show(canvas, kept.picture))
  }

  <li>
    if @is_unreadable {
      <p class="unreadable muted">"This card can't be read."</p>
    } else {
      <button class="plain" aria-label="Earlier card {number}" on.click={on.choose()}>
        <canvas
          aria-hidden="true"
          style.background-color={@stock?.color}
          on.mount={await load(element)}
        ></canvas>
      </button>
    }
    <button
      class="ghost small"
      aria-label="Remove earlier card {number}"
      on.click={ask_to_remove(id)}
    >
      <Icon name={icons.trash_2}/>"Remove"
    </button>
  </li>
}
