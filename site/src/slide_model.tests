// Slides, compared with a slow, plain model of the rules in README.md. Its stencils are circles by
// the card's top left corner, and its glue is one coat. It shares no code with the card.
import ./card { Card, Toss }
import ./geometry { Disc, Drag }
import ./helpers { at, is_in }
import ./marks { Dot }
import ./materials { Glue }
import ./project { Move }
import ./stencil { Cut, Shape, Stencil }

const reach = 30

data Circle { cut: Cut, x: Int, y: Int }

fn Circle.has(self, x: Int, y: Int) -> Bool { (x - @x).pow(2) + (y - @y).pow(2) <= reach * reach }
fn Circle.covers(self, x: Int, y: Int) -> Bool { @has(x, y) == (@cut == :shield) }

// The card's places that are within `radius` of this one.
fn places_round(x: Int, y: Int, radius: Int) -> List<(Int, Int)> {
  var places = List<(Int, Int)>()
  for row in max(y - radius, 0)..min(y + radius + 1, 750) {
    for column in max(x - radius, 0)..min(x + radius + 1, 1050) {
      if (column - x).pow(2) + (row - y).pow(2) <= radius * radius { places.push((column, row)) }
    }
  }

  places
}

data Model { circles: List<Circle>, loose: List<Dot>, is_wet: Bool }

fn Model.slide(edit self, across: Int, down: Int) {
  before = copy @circles.last() else return
  after = Circle { ..before, x: before.x + across, y: before.y + down }
  if after == before or places_round(after.x, after.y, reach).is_empty() { return }
  circles = @circles[..@circles.size - 1] + [after]
  @loose = @loose.filter_map(dot => {
    Disc { center, radius } = dot.disc
    places = places_round(center.x, center.y, radius)
    if places.all(((x, y)) => before.covers(x, y)) {
      (x, y) = (center.x + across, center.y + down)
      if not (0 <= x < 1050 and 0 <= y < 750) { return none }
      return Dot { ..dot, disc: Disc { center: at(x, y), radius } }
    }

    if places.any(((x, y)) => after.covers(x, y)) { return none }
    is_on_a_stencil = circles.any(circle => places.any(((x, y)) => circle.covers(x, y)))
    if @is_wet and not is_on_a_stencil { none } else { dot }
  })

  @circles = circles
}

type Place = Int where -15 <= it <= 80
type Step = Int where -70 <= it <= 70

test "slides move the stencil and the dots just as the plain model does" (
  glue: Glue,
  laid: List<(Cut, Place, Place)>,
  slides: List<(Step, Step)>,
) {
  set_time_limit(120s)
  circles = laid.first_items(3).map(((cut, x, y)) => Circle { cut, x, y })
  var card = Card()
  _ = card.coat(glue)
  for circle in circles {
    shape = Shape.strokes([[at(circle.x, circle.y)]], reach)
    _ = card.lay(Stencil { cut: circle.cut, shape }.laid())
  }

  // These are too far apart to hide any glue from each other. The throw dries only quick glue.
  _ = card.throw(List.filled_by(100, i => Toss {
    paper: :gold,
    radius: 3 + i % 3,
    skid: [at(12 * (i % 10), 12 * (i / 10))],
  }))

  marks = copy card.marks
  var model = Model { circles, loose: card.loose.map(dot => dot.value), is_wet: glue != :quick }
  for (across, down) in slides.first_items(3) {
    _ = Move.slide(Drag { from: at(500, 300), to: at(500 + across, 300 + down) }).apply(edit card)
    model.slide(across, down)
    expect card.loose.map(dot => dot.value) == model.loose
    expect card.marks == marks and card.throws == 1
  }

  expect card.cover.stencils.size == circles.size
  for i, circle in model.circles {
    for y in 0..200 by 3 {
      for x in 0..200 {
        expect is_in(card.cover.stencils[i].covered.value, x, y) == circle.covers(x, y)
      }
    }
  }
}
