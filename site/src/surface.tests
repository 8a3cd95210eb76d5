import ./geometry { Point }
import ./helpers { at, disc_at, dot_at }
import ./marks { LaidGlue, Line, Spread }
import ./materials { Glue }
import ./region { Region }

fn blob(glue: Glue, center: Point, drawn_at: Size = 0) -> Frozen<Mark> {
  within = Frozen.of(Region.whole_card())
  spread = Spread.line(Line { radius: 10, beads: [center] })
  Frozen.of(Mark.glue(LaidGlue { glue, drawn_at, within, spread }))
}

test "a dot is caught by its very edge, and not a unit further out" {
  surface = Surface.of([blob(:quick, at(100, 100))], 0)
  expect surface.catches(disc_at(115, 100)) and not surface.catches(disc_at(116, 100))
  expect surface.catches(disc_at(100, 85)) and not surface.catches(disc_at(100, 84))
  expect not surface.catches(disc_at(112, 112))
}

test "each glue is wet for its own number of throws, counted from when it's drawn" {
  for (glue, last_wet) in [(Glue.quick, 4), (Glue.medium, 6), (Glue.slow, 9)] {
    marks = [blob(glue, at(100, 100), drawn_at: 4)]
    expect Surface.of(marks, last_wet).catches(disc_at(100, 100))
    expect not Surface.of(marks, last_wet + 1).catches(disc_at(100, 100))
  }
}

test "glue isn't exposed under a dot, or under glue that has dried" {
  slow = blob(:slow, at(100, 100))
  quick = blob(:quick, at(100, 100))
  dot = Frozen.of(Mark.dot(dot_at(100, 100), 0))
  expect not Surface.of([slow, dot], 1).catches(disc_at(100, 100))
  expect Surface.of([slow, dot], 1).catches(disc_at(101, 100))
  expect Surface.of([dot, slow], 1).catches(disc_at(100, 100))
  expect not Surface.of([slow, quick], 1).catches(disc_at(100, 100))
  expect Surface.of([quick, slow], 1).catches(disc_at(100, 100))
}

test "glue at one edge of the card doesn't wrap round to the other" {
  surface = Surface.of([blob(:slow, at(1049, 300)), blob(:slow, at(500, -11))], 0)
  expect surface.catches(disc_at(1049, 300))
  expect not surface.catches(disc_at(0, 301)) and not surface.catches(disc_at(500, 0))
}
