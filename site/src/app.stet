import widgets/dialog
import widgets/shortcuts
import widgets/toasts
import widgets/tooltips
import ./bars { BottomBar, TopBar }
import ./chooser { NewCardDialog }
import ./commands
import ./earlier
import ./gallery
import ./help { HelpDialog }
import ./modal
import ./presses
import ./save_dialog { SaveDialog }
import ./stage { Stage }
import ./tray { ConfettiShelf, GlueShelf, StencilShelf, StockShelf }

// Nothing takes a card off the list but Remove.
claim never uses gallery.remove except [earlier.ask_to_remove]
claim never uses Storage.set_file except [gallery.add, gallery.remove]

// A dialog that isn't a Modal would let stray presses through.
claim never uses dialog.Dialog except [modal.Modal]

view Page() {
  var listener = shortcuts.Listener()

  <div
    class="studio light"
    on.keydown={
      if presses.is_stray_key(event) { event.prevent_default() }
      if @listener.press(event, commands.all) is some(order) { commands.run(order) }
    }
    on.pointerdown={presses.pointer_down(event)}
    on.pointerup={presses.pointer_up(event)}
  >
    <header class="title">
      <h1>"Confetti " <em>"on Wet Glue"</em></h1>
      <p>"Dots stick only where the glue is still wet, and every throw dries it by one step."</p>
    </header>
    <main class="table">
      <TopBar/>
      <div class="spot"><Stage/></div>
      <BottomBar/>
    </main>
    <aside class="tray" aria-label="Supplies">
      <GlueShelf/><ConfettiShelf/><StencilShelf/><StockShelf/>
    </aside>
    match commands.open_dialog {
      some(:new_card) => <NewCardDialog
        on.choose={commands.start(value)}
        on.close={commands.close_dialog()}
      />
      some(:save) => <SaveDialog on.close={commands.close_dialog()}/>
      some(:help) => <HelpDialog on.close={commands.close_dialog()}/>
      none => {}
    }
    <dialog.ConfirmDialog/>
    <toasts.ToastList/>
    <tooltips.Tooltips/>
  </div>
}
