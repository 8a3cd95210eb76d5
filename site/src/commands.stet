// What the buttons and the keyboard's shortcuts ask for, and which dialog is open.
import widgets/shortcuts { Command }
import ./hand
import ./materials { Glue }
import ./patterns { Pattern }
import ./presses
import ./studio

pub type Dialog = new_card | save | help
pub type Order = glue(Glue) | confetti | tip | undo | redo | replay | open(Dialog) | put_down

pub var open_dialog: Dialog? = none

pub const all: List<Command<Order>> = [
  Command { id: :glue(:quick), label: "Quick glue", keys: "1" },
  Command { id: :glue(:medium), label: "Medium glue", keys: "2" },
  Command { id: :glue(:slow), label: "Slow glue", keys: "3" },
  Command { id: :confetti, label: "Confetti", keys: "c" },
  Command { id: :tip, label: "Tip the card", keys: "t" },
  Command { id: :undo, label: "Undo", keys: "mod+z" },
  Command { id: :redo, label: "Redo", keys: "mod+shift+z" },
  Command { id: :replay, label: "Replay", keys: "r" },
  Command { id: :open(:save), label: "Save", keys: "mod+s" },
  Command { id: :put_down, label: "Cancel a line or a throw", keys: "escape" },
  Command { id: :open(:help), label: "Help", keys: "?" },
]

// Any order ends a gesture that's under way, since that was aimed at the card as it was.
pub fn run(order: Order) {
  hand.cancel()
  match order {
    :glue(glue) => hand.choose_glue(glue)
    :confetti => hand.pick_up(:confetti)
    :tip => studio.tip()
    :undo => studio.undo()
    :redo => studio.redo()
    :replay => studio.toggle_replay()
    :open(dialog) => if dialog != :save or studio.can_save { @open_dialog = dialog }
    :put_down => {}
  }
}

pub fn close_dialog() {
  @open_dialog = none
  presses.ignore_the_rest()
}

// A blank card needs glue first, and a pattern is ready for confetti.
pub fn start(pattern: Pattern) {
  close_dialog()
  studio.start_over(pattern)
  hand.pick_up(if pattern == :blank { :bottle } else { :confetti })
}
