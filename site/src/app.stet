import widgets/tooltips
import ./bars { BottomBar, TopBar }
import ./keepsake { SaveDialog }
import ./stage { Stage }
import ./tray { ConfettiShelf, GlueShelf, StockShelf }

view Page() {
  var is_saving = false

  <div class="studio light">
    <h1>"Confetti " <em>"on Wet Glue"</em></h1>
    <main class="table">
      <TopBar/>
      <div class="spot"><Stage/></div>
      <BottomBar on.save={@is_saving = true}/>
    </main>
    <aside class="tray" aria-label="Supplies"><GlueShelf/><ConfettiShelf/><StockShelf/></aside>
    if @is_saving { <SaveDialog on.close={@is_saving = false}/> }
    <tooltips.Tooltips/>
  </div>
}
