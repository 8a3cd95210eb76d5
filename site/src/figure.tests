import ./helpers { at }

test "a shape is drawn round the start of a drag, and reaches its end" {
  ring = Figure.ring.paths([at(500, 300), at(900, 0), at(530, 340)], "")[0]
  expect ring.all(point => distance(point, at(500, 300)).is_near(50.0, 0.8))
  expect Figure.star.paths([at(500, 300)], "")[0][0] == at(500, 200)
}

test "words span a drag, whichever way it goes, and are level if it nearly is" {
  uprights: List<List<Point>> = [[at(100, 200), at(100, 400)], [at(172, 200), at(172, 400)]]
  expect Figure.words.paths([at(100, 300), at(172, 300)], "II") == uprights
  expect Figure.words.paths([at(172, 301), at(100, 299)], "II") == uprights
  expect Figure.words.paths([at(300, 100), at(300, 172)], "II")[0] == [at(400, 100), at(200, 100)]
}

test "words that are placed by a click are all on the card" (point: Point, repeats: u8) {
  paths = Figure.words.paths([point], "Éç, W".repeat(repeats % 8 + 1))
  expect not paths.is_empty() and paths.all(path => path.all(corner => corner.is_on_card()))
}
