// What the buttons and the keyboard's shortcuts ask for, and which dialog is open.
import widgets/shortcuts { Command }
import widgets/toasts
import ./gallery
import ./hand
import ./materials { Glue }
import ./patterns { Pattern }
import ./presses
import ./putting_aside { replace_card }
import ./stencil { Cut }
import ./studio

pub type Dialog = new_card | save | help

pub type Order =
  | glue(Glue)
  | coat
  | confetti
  | stencil(Cut)
  | slide
  | lift
  | tip
  | undo
  | redo
  | replay
  | open(Dialog)
  | put_down

pub var open_dialog: Dialog? = none

pub const all: List<Command<Order>> = [
  Command { id: :glue(:quick), label: "Quick glue", keys: "1" },
  Command { id: :glue(:medium), label: "Medium glue", keys: "2" },
  Command { id: :glue(:slow), label: "Slow glue", keys: "3" },
  Command { id: :coat, label: "Coat", keys: "o" },
  Command { id: :confetti, label: "Confetti", keys: "c" },
  Command { id: :stencil(:shield), label: "Shield stencil", keys: "s" },
  Command { id: :stencil(:window), label: "Window stencil", keys: "w" },
  Command { id: :slide, label: "Slide stencil", keys: "d" },
  Command { id: :lift, label: "Lift stencil", keys: "l" },
  Command { id: :tip, label: "Tip the card", keys: "t" },
  Command { id: :undo, label: "Undo", keys: "mod+z" },
  Command { id: :redo, label: "Redo", keys: "mod+shift+z" },
  Command { id: :replay, label: "Replay", keys: "r" },
  Command { id: :open(:save), label: "Save", keys: "mod+s" },
  Command { id: :put_down, label: "Cancel a line, a throw, a stencil or a slide", keys: "escape" },
  Command { id: :open(:help), label: "Help", keys: "?" },
]

// Any order ends a gesture that's under way, since that was aimed at the card as it was.
pub fn run(order: Order) {
  hand.cancel()
  match order {
    :glue(glue) => hand.choose_glue(glue)
    :coat => studio.play(:coat(hand.kit.glue))
    :confetti => hand.pick_up(:confetti)
    :stencil(cut) => hand.choose_cut(cut)
    :slide => if studio.has_stencil { hand.pick_up(:slide) }
    :lift => studio.play(:lift)
    :tip => studio.tip()
    :undo => studio.undo()
    :redo => studio.redo()
    :replay => studio.toggle_replay()
    :open(dialog) => if dialog != :save or studio.can_save { @open_dialog = dialog }
    :put_down => {}
  }
}

// Closing the New card dialog also calls off a choice that's still waiting for storage.
pub fn close_dialog() {
  start.stop()
  @open_dialog = none
}

pub type Choice = pattern(Pattern) | earlier(id: Text)

pub action start(choice: Choice) {
  skip if running

  // The dialog stays for a moment yet, and a double tap mustn't press Cancel or Remove in it.
  presses.ignore_second_half()
  match choice {
    :pattern(pattern) => {
      await replace_card(pattern.moves())

      // A blank card needs glue first, and a pattern is ready for confetti.
      hand.pick_up(if pattern == :blank { :bottle } else { :confetti })
    }
    :earlier(id) => {
      kept =
        await gallery.read(id) else return toasts.show("That card can't be read.", kind: :error)
      await replace_card(kept.moves, color: kept.stock)
    }
  }

  @open_dialog = none
}
