// Which cards are put aside, how one is stored, and the order of the list.
import codec
import json { Json }
import sha256
import ./materials { Stock }
import ./patterns { Pattern }
import ./project { Move }

// Nobody has made anything of a card that's still just as the page gave it to them.
pub fn is_worth_keeping(moves: [Move]) -> Bool {
  moves != patterns.welcome() and Pattern.all.all(pattern => moves != pattern.moves())
}

// Making a card from its moves can take seconds, so it's stored with a small picture of itself.
pub data Kept { moves: List<Move>, stock: Stock, picture: List<u8> }
pub Kept is Json { is_saved = true }

pub fn Kept.text(self) -> Text {
  claim Kept.read(result) == self

  json.encode(self)
}

pub fn Kept.read(text: Str) -> Kept? { json.try_decode<Kept>(text) }

// Cards with the same moves and color have the same id, and so share one place in the list.
pub fn Kept.id(self) -> Text {
  codec.hex(sha256.sha256("{@stock.name} {json.encode(@moves)}"))
}

// A card's place in the list. Turns are counted, since a clock can stand still or be set back.
pub data Entry { key id: Text, turn: Int }

pub fn next_turn(entries: [Entry]) -> Int {
  claim every entry in entries { entry.turn < result }

  (entries.map(entry => entry.turn).max() else 0) + 1
}

pub fn latest_first(entries: [Entry]) -> List<Entry> {
  claim is_permutation(result, entries)
  claim every i in 1..result.size { result[i - 1].turn >= result[i].turn }

  entries.sorted_by(entry => -entry.turn)
}
