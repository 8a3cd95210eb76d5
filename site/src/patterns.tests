import ./project { Project }

// Saved cards are made again from their moves. If this count changes though the welcome card's
// moves haven't, then so has the way that handfuls fall, and everyone's saved dots would move.
test "the same moves still make the same card" {
  expect Project(welcome()).draft.card.stuck_count() == 4983
}

test "every pattern's glue is on the card" (pattern: Pattern) {
  for move in pattern.moves() {
    expect move is :glue(piping) and piping.paths.all(path => path.all(point => point.is_on_card()))
  }
}
