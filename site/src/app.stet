import icons { Icon }
import widgets/tooltips
import ./stage { Stage }
import ./studio
import ./tray { ConfettiShelf, GlueShelf }

view Page() {
  <div class="studio light">
    <h1>"Confetti " <em>"on Wet Glue"</em></h1>
    <main class="table">
      <TopBar/>
      <div class="spot"><Stage/></div>
      <BottomBar/>
    </main>
    <aside class="tray" aria-label="Supplies"><GlueShelf/><ConfettiShelf/></aside>
    <tooltips.Tooltips/>
  </div>
}

view TopBar() {
  <div class="bar">
    <button disabled={not studio.project.can_undo()} on.click={studio.undo()}>
      <Icon name={icons.undo_2}/>"Undo"
    </button>
    <button disabled={not studio.project.can_redo()} on.click={studio.redo()}>
      <Icon name={icons.redo_2}/>"Redo"
    </button>
  </div>
}

view BottomBar() {
  (stuck, loose) = studio.scene.counts()

  <div class="bar">
    <p class="counts">"{stuck.with_commas()} stuck · {loose.with_commas()} loose"</p>
    <button class="bright" disabled={not studio.can_tip} on.click={studio.tip()}>
      <Icon name={icons.arrow_down_to_line}/>"Tip the card"
    </button>
  </div>
}
