import crc
import math
import ./figure { Figure }
import ./helpers { at, is_in }
import ./vector { Vector }

const corners: List<Point> = [at(300, 200), at(700, 200), at(700, 500), at(300, 500)]

fn shield_of(path: [Point]) -> Region {
  Stencil { cut: :shield, shape: :lasso(path) }.laid().covered.value
}

test "a Shield covers its shape, and a Window covers the rest of the card" {
  shape = Shape.strokes([[at(525, 375)]], 200)
  (shield, window) = (
    Stencil { cut: :shield, shape }.laid().covered.value,
    Stencil { cut: :window, shape }.laid().covered.value,
  )
  for y in 0..card_height {
    for x in 0..card_width {
      is_inside = (x - 525).pow(2) + (y - 375).pow(2) <= 200 * 200
      expect is_in(shield, x, y) == is_inside and is_in(window, x, y) != is_inside
    }
  }
}

test "a loop is closed by a straight line, and is the same however often it goes round" {
  once = shield_of(corners)
  expect once == helpers.box(300, 200, 700, 500)
  expect shield_of(corners + corners) == once and shield_of(corners.reversed()) == once
  expect shield_of(corners + [corners[0]] + corners.reversed()) == once
}

test "a loop that crosses itself has all that it goes round, and no bay that's left open" {
  bow = shield_of([at(100, 100), at(300, 300), at(300, 100), at(100, 300)])
  expect is_in(bow, 120, 200) and is_in(bow, 280, 200)
  expect not is_in(bow, 200, 120) and not is_in(bow, 200, 280)

  star = shield_of([at(500, 100), at(620, 460), at(310, 240), at(690, 240), at(380, 460)])
  expect is_in(star, 500, 300) and not is_in(star, 500, 440)

  // The inner square is gone round the other way.
  inner = [at(400, 300), at(400, 400), at(600, 400), at(600, 300), at(400, 300)]
  expect shield_of(corners + [corners[0]] + inner) == shield_of(corners)
}

test "a loop can close off the card, as far out as the table goes" {
  expect shield_of([at(100, -4000), at(4000, -4000), at(4000, 4000), at(100, 4000)])
    == helpers.box(100, 0, 1049, 749)

  // This bay is open only by way of the table above the card.
  cup = [at(100, -50), at(200, -50), at(200, 200), at(300, 200), at(300, -50), at(400, -50)]
  covered = shield_of(cup + [at(400, 300), at(100, 300)])
  expect is_in(covered, 150, 100) and is_in(covered, 250, 250) and not is_in(covered, 250, 100)
}

test "a path that goes round none of the card has no shape" (from: Point, to: Point) {
  for path in [[from, to][..0], [from][..], [from, to][..], [from, to, from, to][..]] {
    expect Shape.lasso(path).places().misses_the_card()
  }

  expect Shape.lasso([at(5, 5), at(-50, 5), at(-90, 50), at(-90, 5)]).places().misses_the_card()
}

fn distance_to(place: Vector, start: Vector, end: Vector) -> F64 {
  (along, offset) = (end - start, place - start)
  part = (offset.x * along.x + offset.y * along.y) / max(along.length().powi(2), 1.0)
  (place - start.toward(end, part.clamp(0.0, 1.0))).length()
}

// The angles that the sides make at a place add up to a whole turn for each time round.
fn turns_round(place: Vector, sides: [(Vector, Vector)]) -> F64 {
  sides.sum(((start, end)) => {
    (a, b) = (start - place, end - place)
    (a.x * b.y - a.y * b.x).atan2(a.x * b.x + a.y * b.y)
  }) / math.tau
}

test "what a loop winds round is inside, and what has a clear way out isn't" (
  steps: List<(u8, u8)>,
) {
  path = steps[..min(steps.size, 7)].map(((x, y)) => at(Int(x) - 40, Int(y) - 40))
  sides = List.filled_by(path.size, i => (Vector.of(path[i]), Vector.of(path[(i + 1) % path.size])))
  covered = shield_of(path)
  for y in 0..230 by 7 {
    var has_clear_way = true
    for x in reverse 0..230 {
      place = Vector.of(at(x, y))
      if sides.any(((start, end)) => distance_to(place, start, end) <= 1.0) {
        has_clear_way = false
      } else if turns_round(place, sides).abs() > 0.5 {
        expect is_in(covered, x, y)
      } else if has_clear_way {
        expect not is_in(covered, x, y)
      }
    }
  }
}

test "a slide brings on the part of a shape that was off the card" {
  drag = Drag { from: at(0, 0), to: at(450, 350) }
  corner = Shape.lasso([at(-150, -150), at(250, -150), at(250, 150), at(-150, 150)])
  expect Stencil { cut: :shield, shape: corner }.laid().slid(drag).covered.value
    == shield_of(corners)

  for cut in Cut.all {
    expect Stencil { cut, shape: :strokes([[at(1100, 800), at(1000, 700)]], 90) }.laid()
        .slid(Drag { from: drag.to, to: drag.from }).covered
      == Stencil { cut, shape: :strokes([[at(650, 450), at(550, 350)]], 90) }.laid().covered
  }
}

// Each figure is placed by each corner of the card, so that it hangs over two edges.
fn overhanging_stencils() -> List<Stencil> {
  drags = [
    [at(30, 20), at(260, 130), at(-90, 200)],
    [at(1040, 10), at(800, -120), at(850, 190)],
    [at(5, 745), at(-200, 600), at(330, 650)],
    [at(1020, 700), at(1300, 900), at(700, 830)],
  ]

  Figure.all.flat_map(figure => drags.flat_map(drag => Cut.all.map(cut => Stencil {
    cut,
    shape: figure.shape(drag, "MUM"),
  })))
}

test "stencils that hang over the card's edges still cover the same places" {
  rows = overhanging_stencils().flat_map(stencil => stencil.laid().covered.value.rows)
  spans = rows.map(row => row.map(span => "{span.from}-{span.to}").join(" "))
  expect crc.crc32(0, spans.join(",")) == 3419056417
}

test "a slide moves every place of any figure by the drag, and sliding back restores it" {
  drag = Drag { from: at(100, 300), to: at(131, 53) }
  for stencil in overhanging_stencils() {
    laid = stencil.laid()
    slid = laid.slid(drag)
    for y in 247..card_height {
      for x in 0..card_width - 31 {
        expect is_in(slid.covered.value, x + 31, y - 247) == is_in(laid.covered.value, x, y)
      }
    }

    expect slid.slid(Drag { from: drag.to, to: drag.from }) == laid
  }
}
