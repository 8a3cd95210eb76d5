import ./helpers { at, is_in }

test "a shape is drawn round the start of a drag, and reaches its end" {
  ring = Figure.ring.paths([at(500, 300), at(900, 0), at(530, 340)], "")[0]
  expect ring.all(point => distance(point, at(500, 300)).is_near(50.0, 0.8))
  expect Figure.star.paths([at(500, 300)], "")[0][0] == at(500, 200)
}

test "words span a drag, whichever way it goes, and are level if it nearly is" {
  uprights: List<List<Point>> = [[at(100, 200), at(100, 400)], [at(172, 200), at(172, 400)]]
  expect Figure.words.paths([at(100, 300), at(172, 300)], "II") == uprights
  expect Figure.words.paths([at(172, 301), at(100, 299)], "II") == uprights
  expect Figure.words.paths([at(300, 100), at(300, 172)], "II")[0] == [at(400, 100), at(200, 100)]
}

test "words that are placed by a click are all on the card" (point: Point, repeats: u8) {
  paths = Figure.words.paths([point], "Éç, W".repeat(repeats % 8 + 1))
  expect not paths.is_empty() and paths.all(path => path.all(corner => corner.is_on_card()))
}

test "a stencil is placed and sized as the glue figure is" (from: Point, to: Point) {
  for figure in [Figure.freehand, Figure.heart, Figure.star] {
    expect figure.shape([from, to], "") == :lasso(figure.paths([from, to], "")[0])
  }

  expect Figure.words.shape([from, to], "Mum") is :strokes(paths, _)
    and paths == Figure.words.paths([from, to], "Mum")
  expect Figure.ring.shape([from, to], "") is :strokes([[center]], reach)
    and center == from
    and F64(reach).is_near(if distance(from, to) < 20.0 { 100.0 } else { distance(from, to) }, 0.51)
}

test "letters are cut a sixth as thick as they're tall, and no thinner than a Round line" {
  // Two I's are 0.36 as far apart as they're tall.
  for (height, half) in [(600, 50), (300, 25), (150, 13), (100, 10)] {
    places =
      Figure.words.shape([at(100, 375), at(100 + height * 36 / 100, 375)], "II").places().on_card()
    expect is_in(places, 100 - half, 375) and not is_in(places, 99 - half, 375)
    expect is_in(places, 100 + half, 375) and not is_in(places, 101 + half, 375)
  }

  expect Figure.words.shape([at(525, 375)], "MUM") is :strokes(_, 11)
  expect Figure.words.shape([at(525, 375)], " #").places().misses_the_card()
}
