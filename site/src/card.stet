// The card, and all that can happen to it: glue, a throw, a tip, and a stencil laid, slid or
// lifted.
import ./cover { Cover, is_covered, most_stencils, touches_a_stencil }
import ./geometry { Disc, Drag, Point, Radius, card_height, card_width }
import ./marks {
  Dot, LaidGlue, Line, Mark, Spread, covers, drying_is_one_way, tackiness_comes_from_either_layer,
  touches_wet_glue,
}
import ./materials { Glue, Paper }
import ./stencil { LaidStencil }
import ./surface { Surface }

// A card that's heaped with this many loose dots holds no more, and the rest slide off.
pub const most_loose = 12_000

// One dot of a handful, and the places that it will skate through unless something catches it.
pub data Toss { paper: Paper, radius: Radius, skid: List<Point> } where skid.size >= 1

pub fn Toss.dot_at(self, step: Int) -> Dot {
  Dot { disc: Disc { center: @skid[step], radius: @radius }, paper: @paper }
}

pub type Fate = stuck | loose | lost

// How a toss ended, and at which step of its skid.
pub data Landing { fate: Fate, step: Size }

// A dot that touches a stencil lies on that, and not on any glue.
spec fn is_caught(
  marks: [Frozen<Mark>],
  stencils: [LaidStencil],
  throws: Size,
  disc: Disc,
) -> Bool {
  touches_wet_glue(marks, throws, disc) and not touches_a_stencil(stencils, disc)
}

// The plain statement of how a toss ends, on a card that has these marks and this many loose dots.
// It sticks at the first step where it's caught. If there's none, it skates to the end.
spec fn Toss.landing_on(
  self,
  marks: [Frozen<Mark>],
  stencils: [LaidStencil],
  throws: Size,
  loose: Int,
) -> Landing {
  first_touch =
    @skid.find_where(center => is_caught(marks, stencils, throws, Disc { center, radius: @radius }))
  if first_touch is some(step) { return Landing { fate: :stuck, step } }

  step = @skid.size - 1
  Landing {
    fate: if @skid[step].is_on_card() and loose < most_loose { :loose } else { :lost },
    step,
  }
}

// All that's on a card once some tosses have come to rest, and how each of them ended.
pub spec data Aftermath { marks: [Frozen<Mark>], loose: [Frozen<Dot>], landings: [Landing] }

// Each toss meets the card as the ones before it left it, and before the throw has dried anything.
pub spec fn Card.aftermath(self, tosses: [Toss]) -> Aftermath {
  claim result.marks.size >= @marks.size and result.marks[..@marks.size] == @marks
  claim result.loose.size >= @loose.size and result.loose[..@loose.size] == @loose

  toss = tosses.last() else return Aftermath { marks: @marks, loose: @loose, landings: [] }
  before = @aftermath(tosses[..tosses.size - 1])
  landing = toss.landing_on(before.marks, @cover.stencils, @throws, before.loose.size)
  dot = Dot {
    disc: Disc { center: toss.skid[landing.step], radius: toss.radius },
    paper: toss.paper,
  }

  Aftermath {
    marks: before.marks
      + if landing.fate == :stuck { [Frozen.of(Mark.dot(dot, @throws))] } else { [] },
    loose: before.loose + if landing.fate == :loose { [Frozen.of(dot)] } else { [] },
    landings: before.landings + [landing],
  }
}

// Marks and dots are frozen, so that the versions of a card that Undo keeps can share them.
pub type Card {
  pub readonly marks: List<Frozen<Mark>> = [],
  pub readonly loose: List<Frozen<Dot>> = [],
  pub readonly throws: Size = 0,
  pub readonly cover: Cover = Cover([]),
}
  claim is_honestly_stuck(@marks)
  // No dot is left lying loose on wet glue.
  claim every dot in @loose { not is_caught(@marks, @cover.stencils, @throws, dot.disc) }
  claim every dot in @loose { dot.disc.center.is_on_card() }
  claim @loose.size <= most_loose and @cover.stencils.size <= most_stencils
  // These also bind any move that's added later. It can't disturb a mark, or backdate a new one.
  claim every pub method { @marks.starts_with(old @marks) }
  claim every pub method {
    every mark in @marks[old @marks.size..] { made_at(mark.value) == old @throws }
  }
  claim every pub method except [throw] { @throws == old @throws }
  claim every pub method except [lay, slide, lift] { @cover == old @cover }
  // No new glue, and no part of a newly stuck dot, gets under a stencil.
  claim every pub method {
    every mark in @marks[old @marks.size..] { is_clear_of(mark.value, old @cover.stencils) }
  }

spec fn made_at(mark: Mark) -> Size {
  match mark {
    :glue(laid) => laid.drawn_at
    :dot(_, stuck_at) => stuck_at
  }
}

spec fn is_clear_of(mark: Mark, stencils: [LaidStencil]) -> Bool {
  every y in 0..card_height {
    every x in 0..card_width { not (covers(mark, x, y) and is_covered(stencils, x, y)) }
  }
}

// Every stuck dot touched glue that was exposed and wet at the moment when it stuck.
spec fn is_honestly_stuck(marks: [Frozen<Mark>]) -> Bool {
  every i in 0..marks.size {
    if marks[i].value is :dot(dot, stuck_at) { touches_wet_glue(marks[..i], stuck_at, dot.disc) }
  }
}

pub fn Card.new() -> Card {
  claim result.marks.is_empty() and result.loose.is_empty() and result.throws == 0
  claim result.cover.stencils.is_empty()

  Card {}
}

pub fn Card.stuck_count(self) -> Int { @marks.count(mark => mark.value is :dot(_, _)) }

// The plain statement of new glue. It's fresh, and reaches only the places that no stencil covers.
pub spec fn Card.laid_now(self, glue: Glue, spread: Spread) -> Frozen<Mark> {
  Frozen.of(Mark.glue(LaidGlue { glue, drawn_at: @throws, within: @cover.uncovered, spread }))
}

// Draws a line of fresh glue along each row of beads. The nozzle brushes loose dots out of its way,
// so that they can't spoil the line, and those are returned. What falls on a stencil is left out.
pub fn Card.draw(edit self, glue: Glue, radius: Radius, rows: [List<Point>]) -> List<Frozen<Dot>> {
  spec fresh = rows.map(beads => (old self).laid_now(glue, :line(Line { radius, beads })))

  claim @throws == old @throws and @marks == old @marks + fresh
  claim @loose == (old @loose).filter(dot => not touches_wet_glue(fresh, @throws, dot.disc))
  claim result == (old @loose).filter(dot => touches_wet_glue(fresh, @throws, dot.disc))

  @add_glue(rows.map(beads => @fresh_glue(glue, :line(Line { radius, beads }))))
}

// Spreads fresh glue over every uncovered place, and returns the loose dots that it brushes away.
pub fn Card.coat(edit self, glue: Glue) -> List<Frozen<Dot>> {
  spec fresh = [(old self).laid_now(glue, :coat)]
  claim @throws == old @throws and @marks == old @marks + fresh
  claim @loose == (old @loose).filter(dot => not touches_wet_glue(fresh, @throws, dot.disc))
  claim result == (old @loose).filter(dot => touches_wet_glue(fresh, @throws, dot.disc))

  @add_glue([@fresh_glue(glue, :coat)])
}

fn Card.fresh_glue(self, glue: Glue, take spread: Spread) -> Frozen<Mark> {
  Frozen.of(Mark.glue(LaidGlue { glue, drawn_at: @throws, within: @cover.uncovered, spread }))
}

fn Card.add_glue(edit self, fresh: [Frozen<Mark>]) -> List<Frozen<Dot>> {
  proved require every mark in fresh { mark.value is not :dot(_, _) }
  claim @throws == old @throws and @marks == old @marks + fresh and @cover == old @cover
  claim @loose == (old @loose).filter(dot => not touches_wet_glue(fresh, @throws, dot.disc))
  claim result == (old @loose).filter(dot => touches_wet_glue(fresh, @throws, dot.disc))

  @marks.extend(fresh)
  if @loose.is_empty() { return [] }

  surface = Surface.of(fresh, @throws)
  proof tackiness_comes_from_either_layer(old @marks, fresh, @throws)
  prove every dot in @loose {
    surface.catches(dot.disc) == touches_wet_glue(fresh, @throws, dot.disc)
  }

  brushed = @loose.filter(dot => surface.catches(dot.disc))
  @loose.retain(dot => not surface.catches(dot.disc))
  brushed
}

// Throws a handful. Its dots come to rest one after another, so each can hide glue from the next.
pub fn Card.throw(edit self, tosses: [Toss]) -> List<Landing> {
  spec aftermath = (old self).aftermath(tosses)
  claim @marks == aftermath.marks and @loose == aftermath.loose and result == aftermath.landings

  claim @throws == old @throws + 1
  claim @marks.starts_with(old @marks) and @loose.starts_with(old @loose)
  claim every mark in @marks[old @marks.size..] {
    mark.value is :dot(_, stuck_at) and stuck_at == old @throws
  }

  claim result.size == tosses.size
  claim @marks.size == old @marks.size + result.count(landing => landing.fate == :stuck)
  claim @loose.size == old @loose.size + result.count(landing => landing.fate == :loose)

  var surface = Surface.of(@marks, @throws)
  var landings = List<Landing>()
  for toss in tosses { landings.push(@land(toss, edit surface)) }
  @throws += 1
  proof drying_is_one_way(@marks, old @throws, @throws)
  landings
}

// A dot sticks at the first place in its skid where it's caught, and nowhere else.
fn Card.land(edit self, toss: Toss, edit surface: Surface) -> Landing {
  proved require surface.maps(@marks, @throws)
  claim surface.maps(@marks, @throws) and @throws == old @throws and @cover == old @cover
  claim result == toss.landing_on(old @marks, @cover.stencils, @throws, old @loose.size)
  claim result.step < toss.skid.size
  claim every step in 0..result.step {
    not is_caught(old @marks, @cover.stencils, @throws, toss.dot_at(step).disc)
  }

  spec dot = toss.dot_at(result.step)
  claim (result.fate == :stuck) == is_caught(old @marks, @cover.stencils, @throws, dot.disc)
  claim result.fate == :stuck or result.step == toss.skid.size - 1
  claim (result.fate == :loose)
    == (result.fate != :stuck and dot.disc.center.is_on_card() and old @loose.size < most_loose)
  claim @marks
    == if result.fate == :stuck {
      old @marks + [Frozen.of(Mark.dot(dot, @throws))]
    } else {
      old @marks
    }

  claim @loose == if result.fate == :loose { old @loose + [Frozen.of(dot)] } else { old @loose }

  for step in 0..toss.skid.size {
    here = toss.dot_at(step)
    if surface.catches(here.disc) and not @cover.touches(here.disc) {
      surface.hide(here.disc)
      @marks.push(Frozen.of(Mark.dot(here, @throws)))
      return Landing { fate: :stuck, step }
    }
  }

  step = toss.skid.size - 1
  if not toss.skid[step].is_on_card() or @loose.size == most_loose {
    return Landing { fate: :lost, step }
  }

  @loose.push(Frozen.of(toss.dot_at(step)))
  Landing { fate: :loose, step }
}

// Sheds every loose dot, and returns them.
pub fn Card.tip(edit self) -> List<Frozen<Dot>> {
  claim @loose.is_empty() and result == old @loose
  claim @marks == old @marks and @throws == old @throws

  replace(edit @loose, [])
}

pub fn Card.has_stencil(self) -> Bool { not @cover.stencils.is_empty() }
pub fn Card.can_lay(self) -> Bool { @cover.stencils.size < most_stencils }
pub fn Card.can_lift(self) -> Bool { @has_stencil() }

// Lays a stencil, and returns the loose dots that it brushes away.
pub fn Card.lay(edit self, take stencil: LaidStencil) -> List<Frozen<Dot>> {
  proved require @can_lay()
  claim @cover.stencils == old @cover.stencils + [stencil]
  claim @loose == (old @loose).filter(dot => not stencil.covered.meets(dot.disc))
  claim result == (old @loose).filter(dot => stencil.covered.meets(dot.disc))
  claim @marks == old @marks and @throws == old @throws

  brushed = @loose.filter(dot => stencil.covered.touches(dot.disc))
  @loose.retain(dot => not stencil.covered.touches(dot.disc))
  @cover = Cover(@cover.stencils + [stencil])
  brushed
}

// A slide has to go somewhere, and to leave some of the shape on the card.
pub fn Card.can_slide(self, drag: Drag) -> Bool {
  claim result
    == (drag.from != drag.to
      and @cover.stencils.last() is some(stencil)
      and any y in 0..card_height {
        any x in 0..card_width { stencil.shape.has(x - drag.across(), y - drag.down()) }
      })

  latest = @cover.stencils.last() else return false
  drag.from != drag.to and not latest.shape.shifted(drag).misses_the_card()
}

// The plain statement of where a slide leaves a loose dot. It's none if the dot is gone.
pub spec fn Card.leaves(self, drag: Drag, dot: Frozen<Dot>) -> Frozen<Dot>? {
  latest = @cover.stencils.last() else return dot
  if latest.covered.holds(dot.disc) { return Frozen.of(try dot.carried(drag)) }

  slid = latest.slid(drag)
  stencils = @cover.stencils[..@cover.stencils.size - 1] + [slid]
  if slid.covered.meets(dot.disc) or is_caught(@marks, stencils, @throws, dot.disc) {
    none
  } else {
    dot
  }
}

// Slides the latest stencil with the dots that lie wholly on it, and returns the dots that are
// gone, as they were. A dot that's left behind on wet glue is one of those, since only a throw
// sticks any.
pub fn Card.slide(edit self, drag: Drag) -> List<Frozen<Dot>> {
  proved require @can_slide(drag)
  spec others = (old @cover.stencils)[..old @cover.stencils.size - 1]
  spec latest = (old @cover.stencils)[others.size]
  claim @cover.stencils == others + [latest.slid(drag)]
  claim @loose == (old @loose).filter_map(dot => (old self).leaves(drag, dot))
  claim result == (old @loose).filter(dot => (old self).leaves(drag, dot) is none)
  claim @marks == old @marks and @throws == old @throws

  // A slide never loses the stencil, makes up a dot, or disturbs one that it only passes over.
  spec slid = latest.slid(drag)
  claim not @cover.stencils[others.size].shape.misses_the_card()
  claim @loose.size + result.size == old @loose.size
  claim every dot in old @loose {
    latest.covered.meets(dot.disc) or slid.covered.meets(dot.disc) or @loose.has(dot)
  }

  rest = @cover.stencils.size - 1
  off_the_stencil = @cover.stencils[rest].covered.inverse()
  stencil = @cover.stencils[rest].slid(drag)
  @cover = Cover(@cover.stencils[..rest] + [stencil])
  if @loose.is_empty() { return [] }

  surface = Surface.of(@marks, @throws)
  var kept = List<Frozen<Dot>>(), gone = List<Frozen<Dot>>()
  for done, dot in @loose {
    invariant kept == @loose[..done].filter_map(one => (old self).leaves(drag, one))
    invariant gone == @loose[..done].filter(one => (old self).leaves(drag, one) is none)
    invariant kept.size + gone.size == done
    invariant every one in @loose[..done] {
      latest.covered.meets(one.disc) or slid.covered.meets(one.disc) or kept.has(one)
    }

    invariant every one in kept {
      one.disc.center.is_on_card() and not is_caught(@marks, @cover.stencils, @throws, one.disc)
    }

    if not off_the_stencil.touches(dot.disc) {
      // The middle of a dot that rides is on the stencil, and so it's never caught where it lands.
      prove latest.covered.has(dot.disc.center.x, dot.disc.center.y)
      prove latest.covered.meets(dot.disc)
      if dot.carried(drag) is some(rider) {
        prove stencil.covered.has(rider.disc.center.x, rider.disc.center.y)
        prove stencil.covered.meets(rider.disc)
        kept.push(Frozen.of(rider))
      } else {
        gone.push(dot)
      }
    } else if stencil.covered.touches(dot.disc)
        or (surface.catches(dot.disc) and not @cover.touches(dot.disc)) {
      gone.push(dot)
    } else {
      kept.push(dot)
    }
  }

  @loose = kept
  gone
}

// Lifts the latest stencil, and returns the loose dots that go with it.
pub fn Card.lift(edit self) -> List<Frozen<Dot>> {
  proved require @can_lift()
  spec latest = (old @cover.stencils)[old @cover.stencils.size - 1]
  claim @cover.stencils + [latest] == old @cover.stencils
  claim @loose == (old @loose).filter(dot => not latest.covered.meets(dot.disc))
  claim result == (old @loose).filter(dot => latest.covered.meets(dot.disc))
  claim @marks == old @marks and @throws == old @throws

  rest = @cover.stencils.size - 1
  stencil = @cover.stencils[rest]
  lifted = @loose.filter(dot => stencil.covered.touches(dot.disc))
  @loose.retain(dot => not stencil.covered.touches(dot.disc))
  @cover = Cover(copy @cover.stencils[..rest])
  lifted
}
