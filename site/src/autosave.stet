// The present card in the browser's storage, which every tab shares.
import json { Json }
import storage
import ./materials { Stock }
import ./patterns
import ./project { Move }

// A card is saved as its moves, which are far smaller than its dots. It's made again by playing
// them, so nothing that's read from storage can put a dot where the rules wouldn't.
pub data Saved { moves: List<Move>, stock: Stock }
pub Saved is Json

// `on.outside_change` runs as soon as this tab hears that another has saved a different card.
pub helper autosave(on.outside_change) {
  live slot = storage.slot(
    "card",
    Saved { moves: patterns.welcome(), stock: :cream },
    on.outside_change: on.outside_change(),
  )

  pub live saved = @slot.value

  // This tab may not have been told yet of another's latest moves.
  pub fn hear_other_tabs() { @slot.read_again() }

  // This saves over whatever another tab has done since it was last heard.
  pub fn save(card: Saved) { @slot.set(card) }
}

// A busy tab can't even read what the others have saved meanwhile, until it has paused. This
// question is only asked for the wait, since a timer's would be drawn out in a hidden tab.
pub fn let_news_in() { _ = await Storage.get_file("card") }
