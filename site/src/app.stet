import icons { Icon }
import ./stage { Stage }
import ./studio
import ./tray { GlueShelf }

view Page() {
  <div class="studio light">
    <h1>"Confetti " <em>"on Wet Glue"</em></h1>
    <main class="table">
      <TopBar/>
      <div class="spot"><Stage/></div>
    </main>
    <aside class="tray" aria-label="Supplies"><GlueShelf/></aside>
  </div>
}

view TopBar() {
  <div class="bar">
    <button disabled={not studio.project.can_undo()} on.click={studio.undo()}>
      <Icon name={icons.undo_2}/>"Undo"
    </button>
    <button disabled={not studio.project.can_redo()} on.click={studio.redo()}>
      <Icon name={icons.redo_2}/>"Redo"
    </button>
  </div>
}
