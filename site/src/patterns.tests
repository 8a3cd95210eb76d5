test "every pattern's glue is on the card" (pattern: Pattern) {
  for move in pattern.moves() {
    expect move is :glue(piping) and piping.paths.all(path => path.all(point => point.is_on_card()))
  }
}
