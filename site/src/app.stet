import widgets/tooltips
import ./bars { BottomBar, TopBar }
import ./stage { Stage }
import ./tray { ConfettiShelf, GlueShelf }

view Page() {
  <div class="studio light">
    <h1>"Confetti " <em>"on Wet Glue"</em></h1>
    <main class="table">
      <TopBar/>
      <div class="spot"><Stage/></div>
      <BottomBar/>
    </main>
    <aside class="tray" aria-label="Supplies"><GlueShelf/><ConfettiShelf/></aside>
    <tooltips.Tooltips/>
  </div>
}
