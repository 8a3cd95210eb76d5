// A slow, plain picture of a card, to hold the canvases up against. It has a Spot for each unit of
// the card, and shares no code with the painting or with Surface.
import test_tabs { TestColor }
import ./card { Card }
import ./geometry { Point, card_height, card_width }
import ./helpers { is_in }
import ./marks { Dot }
import ./region { Region }

// A place is `unsure` if it's so near an edge that smoothing or a shadow could color it either way.
// What's behind a film, or a stencil's paper, shows through it.
pub type Spot = bare | unsure | inked(hue: Int) | filmed(hue: Int) | papered

pub data Likeness { spots: List<Spot> = List.filled(card_width * card_height, Spot.bare) }

// How far an edge may blur, and how far a loose dot's shadow reaches past that.
const blur = 2
const shadow = 2

// Half the width of the line round a stencil.
const cut_edge = 3

pub fn stuck_dots_of(card: Card) -> Likeness {
  var likeness = Likeness {}
  for mark in card.marks {
    if mark.value is :dot(dot, _) { likeness.add_dot(dot, blur + 1) }
  }

  likeness
}

pub fn loose_dots_of(card: Card) -> Likeness {
  var likeness = Likeness {}
  for dot in card.loose { likeness.add_dot(dot.value, blur + shadow) }
  likeness
}

pub fn wet_glue_of(card: Card) -> Likeness {
  var likeness = Likeness {}
  for mark in card.marks {
    match mark.value {
      :glue(laid) => {
        is_wet = card.throws < laid.drawn_at + laid.glue.wet_throws
        glued = match laid.spread {
          :line(line) => {
            spot: Spot = if is_wet { :inked(laid.glue.hue) } else { :bare }
            var lined = copy likeness
            lined.add(line.beads, line.radius - blur, line.radius + blur, spot)
            lined
          }
          :coat => all_of(if is_wet { :filmed(laid.glue.hue) } else { :bare })
        }

        likeness.take_within(laid.within.value, glued)
      }
      :dot(dot, _) =>
        likeness.add([dot.disc.center], dot.disc.radius - blur, dot.disc.radius + blur, :bare)
    }
  }

  likeness
}

// Each stencil has a line along its cut edge. Only every seventh place is worked out.
pub fn stencils_of(card: Card) -> Likeness {
  var likeness = all_of(:unsure)
  for place in 0..likeness.spots.size by 7 {
    sides = card.cover.stencils.map(
      stencil => is_surely_in(stencil.covered.value, place, blur + cut_edge)
    )
    if sides.has(none) { continue }
    likeness.spots[place] = if sides.has(true) { :papered } else { :bare }
  }

  likeness
}

// It's none if the region's edge is about this near.
fn is_surely_in(region: Region, place: Int, reach: Int) -> Bool? {
  (x, y) = (place % card_width, place / card_width)
  is_inside = is_in(region, x, y)
  for down in [-reach, 0, reach] {
    for across in [-reach, 0, reach] {
      near = ((x + across).clamp(0, card_width - 1), (y + down).clamp(0, card_height - 1))
      if is_in(region, near.0, near.1) != is_inside { return none }
    }
  }

  is_inside
}

fn all_of(spot: Spot) -> Likeness {
  Likeness { spots: List.filled(card_width * card_height, spot) }
}

// Becomes like `other` inside a region, and unsure where they differ by its edge.
fn Likeness.take_within(edit self, region: Region, other: Likeness) {
  for place, spot in other.spots {
    if spot == @spots[place] { continue }
    match is_surely_in(region, place, blur) {
      some(is_inside) => if is_inside { @spots[place] = spot }
      none => @spots[place] = :unsure
    }
  }
}

fn Likeness.add_dot(edit self, dot: Dot, fringe: Int) {
  radius = dot.disc.radius
  @add([dot.disc.center], radius - blur, radius + fringe, :inked(dot.paper.hue))
}

// Lays a row of discs on top. They surely reach as far as `core`, and surely not past `fringe`.
fn Likeness.add(edit self, centers: [Point], core: Int, fringe: Int, spot: Spot) {
  for center in centers {
    for place in places_within(center, fringe) {
      if spot != :bare or @spots[place] != :bare { @spots[place] = :unsure }
    }
  }

  for center in centers {
    for place in places_within(center, core) { @spots[place] = spot }
  }
}

fn places_within(center: Point, reach: Int) -> List<Int> {
  var places = List<Int>()
  for y in max(center.y - reach, 0)..min(center.y + reach + 1, card_height) {
    for x in max(center.x - reach, 0)..min(center.x + reach + 1, card_width) {
      if (x - center.x).pow(2) + (y - center.y).pow(2) <= reach * reach {
        places.push(y * card_width + x)
      }
    }
  }

  places
}

// Whether a color is solid, isn't a gray, and is within a few degrees of this hue.
pub fn has_hue(color: TestColor, hue: Int) -> Bool {
  TestColor { r, g, b, a } = color
  (most, least) = (max(r, max(g, b)), min(r, min(g, b)))
  range = most - least
  if a < 250 or range < 10 { return false }
  degrees = if most == r {
    60 * (g - b) / range
  } else if most == g {
    120 + 60 * (b - r) / range
  } else {
    240 + 60 * (r - g) / range
  }

  (degrees - hue + 180).floor_mod(360) - 180 is -8..=8
}
