import ./helpers { at }
import ./piping { Piping }

test "a card is worth keeping as soon as anything has been done to it" (move: Move) {
  for given in Pattern.all.map(pattern => pattern.moves()) + [patterns.welcome()] {
    expect not is_worth_keeping(given)
    expect is_worth_keeping(given + [move])
    if given.size > 1 {
      expect is_worth_keeping(given[..given.size - 1])
      expect is_worth_keeping(given[..given.size - 1] + [move])
    }
  }
}

test "two cards share an id only if they have the same moves and color" (a: Kept, b: Kept) {
  expect Kept { ..a, picture: b.picture }.id() == a.id()
  expect (Kept { ..a, stock: b.stock }.id() == a.id()) == (a.stock == b.stock)
  expect (Kept { ..a, moves: b.moves }.id() == a.id()) == (a.moves == b.moves)
}

// If this changed, a card that's listed already would be listed again.
test "a stored card still reads the same, and has the same id" {
  line = `{"glue":{"glue":"slow","nozzle":"round","paths":[[{"x":200,"y":300}]]}}`
  kept = Kept.read(`{"moves":[` + line + `,"tip"],"stock":"mint","picture":"AQI="}`)
    else panic("it couldn't be read")
  expect kept.moves
    == [:glue(Piping { glue: :slow, nozzle: :round, paths: [[at(200, 300)]] }), :tip]
  expect kept.stock == :mint and kept.picture == [1, 2]
  expect kept.id() == "26d0d7d0039b068e53df3ad69ead1d7887e1e17f87f15d7b8e57fbaf94d9cd51"
}

test "cards that two tabs put aside at the same turn are both listed" {
  entries = [Entry { id: "a", turn: 9 }, Entry { id: "b", turn: 10 }, Entry { id: "c", turn: 10 }]
  expect latest_first(entries).map(entry => entry.id) == ["b", "c", "a"]
  expect next_turn(entries) == 11 and next_turn([]) == 1
}
