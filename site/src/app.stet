import widgets/tooltips
import ./bars { BottomBar, TopBar }
import ./chooser { NewCardDialog }
import ./hand
import ./keepsake { SaveDialog }
import ./patterns { Pattern }
import ./stage { Stage }
import ./studio
import ./tray { ConfettiShelf, GlueShelf, StockShelf }

type Dialog = new_card | save

var open_dialog: Dialog? = none

// A blank card needs glue first, and a pattern is ready for confetti.
fn start(pattern: Pattern) {
  @open_dialog = none
  studio.start_over(pattern)
  hand.pick_up(if pattern == :blank { :bottle } else { :confetti })
}

view Page() {
  <div class="studio light">
    <header class="title">
      <h1>"Confetti " <em>"on Wet Glue"</em></h1>
      <p>"Dots stick only where the glue is still wet, and every throw dries it by one step."</p>
    </header>
    <main class="table">
      <TopBar on.new_card={@open_dialog = :new_card}/>
      <div class="spot"><Stage/></div>
      <BottomBar on.save={@open_dialog = :save}/>
    </main>
    <aside class="tray" aria-label="Supplies"><GlueShelf/><ConfettiShelf/><StockShelf/></aside>
    match @open_dialog {
      some(:new_card) => <NewCardDialog on.choose={start(value)} on.close={@open_dialog = none}/>
      some(:save) => <SaveDialog on.close={@open_dialog = none}/>
      none => {}
    }
    <tooltips.Tooltips/>
  </div>
}
