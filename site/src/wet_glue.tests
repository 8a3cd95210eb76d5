import ./card { Toss }
import ./geometry { Point }
import ./helpers { at, is_in, strip }

// Everything happens by the card's top left corner, so that things cover each other or miss it.
table Place | x: Int {
  off       | -20
  edge      | -4
  near      | 6
  beside    | 9
  far       | 30
}

table Width | radius: Int {
  narrow    | 4
  wide      | 10
}

type Step =
  | draw(Glue, Width, List<Place>)
  | throw(Width, List<Place>)
  | coat(Glue)
  | lay(Place, Place)
  | lift

fn card_after(steps: [Step]) -> Card {
  var card = Card()
  for step in steps {
    match step {
      :draw(glue, width, places) =>
        _ = card.draw(glue, width.radius, [places.map(place => at(place.x, 5))])
      :throw(width, places) => _ = card.throw(places.map(place => Toss {
        paper: :gold,
        radius: width.radius,
        skid: [at(place.x, 5)],
      }))
      :coat(glue) => _ = card.coat(glue)
      :lay(left, right) => if card.can_lay() {
        _ = card.lay(strip(left.x, if right == :far { 1049 } else { right.x }))
      }
      :lift => if card.can_lift() { _ = card.lift() }
    }
  }

  card
}

fn is_within(center: Point, radius: Int, x: Int, y: Int) -> Bool {
  (x - center.x).pow(2) + (y - center.y).pow(2) <= radius * radius
}

// The glue that's uppermost at this place, and how many throws came before it. It's none if the
// place is bare or has a dot on top.
fn glue_on_top(card: Card, x: Int, y: Int) -> (Glue, Int)? {
  for mark in reverse card.marks {
    match mark.value {
      :glue(laid) => {
        is_spread_here = match laid.spread {
          :line(line) => line.beads.any(bead => is_within(bead, line.radius, x, y))
          :coat => true
        }

        if is_spread_here and is_in(laid.within.value, x, y) { return (laid.glue, laid.drawn_at) }
      }
      :dot(dot, _) => if is_within(dot.disc.center, dot.disc.radius, x, y) { return none }
    }
  }

  none
}

test "the glue that's called wet is just what a dot could stick to, but for stencils" (
  steps: List<Step>,
) {
  set_time_limit(120s)
  card = card_after(steps[..min(steps.size, 8)])
  var found = List<(Glue, Int)>(), is_any_open = false
  for y in 0..20 {
    for x in 0..45 {
      (glue, drawn_at) = glue_on_top(card, x, y) else continue
      left = drawn_at + glue.wet_throws - card.throws
      found.push((glue, left))
      if left > 0 and not card.cover.stencils.any(stencil => is_in(stencil.covered.value, x, y)) {
        is_any_open = true
      }
    }
  }

  WetGlue { drying, is_all_under_stencils } = WetGlue.of(card)
  expect drying == Glue.all.filter_map(glue => {
    left = found.filter(((kind, throws)) => kind == glue and throws > 0).map(pair => pair.1)
    Drying { glue, fewest: try left.min(), most: try left.max() }
  })

  expect is_all_under_stencils == (not drying.is_empty() and not is_any_open)
}
