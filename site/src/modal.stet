// The frame of every dialog.
import widgets/dialog
import ./presses

// Stet's Dialog keeps its presses from the page, so this passes them on to be judged.
pub view Modal(on.close, children: view(), ...dialog) {
  <dialog.Dialog on.close={on.close()} on.pointerdown={presses.pointer_down(event)} ...>
    children()
  </dialog.Dialog>
}
