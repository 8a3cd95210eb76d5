// The card, and the only three things that can happen to it: glue, a throw and a tip.
import ./geometry { Disc, Point, Radius }
import ./marks {
  Dot, Line, Mark, drying_is_one_way, tackiness_comes_from_either_layer, touches_wet_glue,
}
import ./materials { Glue, Paper }
import ./surface { Surface }

// A card that's heaped with this many loose dots holds no more, and the rest slide off.
pub const most_loose = 12_000

// One dot of a handful, and the places that it will skate through unless something catches it.
pub data Toss { paper: Paper, radius: Radius, skid: List<Point> } where skid.size >= 1

pub fn Toss.dot_at(self, step: Int) -> Dot {
  Dot { disc: Disc { center: @skid[step], radius: @radius }, paper: @paper }
}

pub type Fate = stuck | loose | lost

// How a toss ended, and at which step of its skid.
pub data Landing { fate: Fate, step: Size }

// The plain statement of how a toss ends, on a card that has these marks and this many loose dots.
// It sticks at the first step where it touches wet glue. If there's none, it skates to the end.
spec fn Toss.landing_on(self, marks: [Frozen<Mark>], throws: Size, loose: Int) -> Landing {
  first_touch =
    @skid.find_where(center => touches_wet_glue(marks, throws, Disc { center, radius: @radius }))
  if first_touch is some(step) { return Landing { fate: :stuck, step } }

  step = @skid.size - 1
  Landing {
    fate: if @skid[step].is_on_card() and loose < most_loose { :loose } else { :lost },
    step,
  }
}

// All that's on a card once some tosses have come to rest, and how each of them ended.
pub spec data Aftermath { marks: [Frozen<Mark>], loose: [Frozen<Dot>], landings: [Landing] }

// Each toss meets the card as the ones before it left it, and before the throw has dried anything.
pub spec fn Card.aftermath(self, tosses: [Toss]) -> Aftermath {
  claim result.marks.size >= @marks.size and result.marks[..@marks.size] == @marks
  claim result.loose.size >= @loose.size and result.loose[..@loose.size] == @loose

  toss = tosses.last() else return Aftermath { marks: @marks, loose: @loose, landings: [] }
  before = @aftermath(tosses[..tosses.size - 1])
  landing = toss.landing_on(before.marks, @throws, before.loose.size)
  dot = Dot {
    disc: Disc { center: toss.skid[landing.step], radius: toss.radius },
    paper: toss.paper,
  }

  Aftermath {
    marks: before.marks
      + if landing.fate == :stuck { [Frozen.of(Mark.dot(dot, @throws))] } else { [] },
    loose: before.loose + if landing.fate == :loose { [Frozen.of(dot)] } else { [] },
    landings: before.landings + [landing],
  }
}

// Marks and dots are frozen, so that the versions of a card that Undo keeps can share them.
pub type Card {
  pub readonly marks: List<Frozen<Mark>> = [],
  pub readonly loose: List<Frozen<Dot>> = [],
  pub readonly throws: Size = 0,
}
  claim is_honestly_stuck(@marks)
  // No dot is left lying loose on wet glue.
  claim every dot in @loose { not touches_wet_glue(@marks, @throws, dot.disc) }
  claim @loose.size <= most_loose
  // These also bind any move that's added later. It can't disturb a mark, or backdate a new one.
  claim every pub method { @marks.starts_with(old @marks) }
  claim every pub method {
    every mark in @marks[old @marks.size..] { made_at(mark.value) == old @throws }
  }
  claim every pub method except [throw] { @throws == old @throws }

spec fn made_at(mark: Mark) -> Size {
  match mark {
    :line(line) => line.drawn_at
    :dot(_, stuck_at) => stuck_at
  }
}

// Every stuck dot touched glue that was exposed and wet at the moment when it stuck.
spec fn is_honestly_stuck(marks: [Frozen<Mark>]) -> Bool {
  every i in 0..marks.size {
    if marks[i].value is :dot(dot, stuck_at) { touches_wet_glue(marks[..i], stuck_at, dot.disc) }
  }
}

pub fn Card.new() -> Card {
  claim result.marks.is_empty() and result.loose.is_empty() and result.throws == 0

  Card {}
}

pub fn Card.stuck_count(self) -> Int { @marks.count(mark => mark.value is :dot(_, _)) }

// Draws a line of fresh glue along each row of beads. The nozzle brushes loose dots out of its way,
// so that they can't spoil the line, and those are returned.
pub fn Card.draw(edit self, glue: Glue, radius: Radius, rows: [List<Point>]) -> List<Frozen<Dot>> {
  claim @throws == old @throws
  claim @marks
    == old @marks
      + rows.map(beads => Frozen.of(Mark.line(Line { glue, radius, beads, drawn_at: @throws })))
  claim @loose == (old @loose).filter(dot => not touches_wet_glue(@marks, @throws, dot.disc))
  claim result == (old @loose).filter(dot => touches_wet_glue(@marks, @throws, dot.disc))

  drawn_at = @throws
  lines = rows.map(beads => Frozen.of(Mark.line(Line { glue, radius, beads, drawn_at })))
  @marks.extend(lines)
  if @loose.is_empty() { return [] }

  // No loose dot was touching the older glue, so only the new lines have to be mapped.
  surface = Surface.of(lines, @throws)
  proof tackiness_comes_from_either_layer(old @marks, lines, @throws)
  prove every dot in @loose {
    surface.catches(dot.disc) == touches_wet_glue(@marks, @throws, dot.disc)
  }

  brushed = @loose.filter(dot => surface.catches(dot.disc))
  @loose.retain(dot => not surface.catches(dot.disc))
  brushed
}

// Throws a handful. Its dots come to rest one after another, so each can hide glue from the next.
pub fn Card.throw(edit self, tosses: [Toss]) -> List<Landing> {
  spec aftermath = (old self).aftermath(tosses)
  claim @marks == aftermath.marks and @loose == aftermath.loose and result == aftermath.landings

  claim @throws == old @throws + 1
  claim @marks.starts_with(old @marks) and @loose.starts_with(old @loose)
  claim every mark in @marks[old @marks.size..] {
    mark.value is :dot(_, stuck_at) and stuck_at == old @throws
  }

  claim result.size == tosses.size
  claim @marks.size == old @marks.size + result.count(landing => landing.fate == :stuck)
  claim @loose.size == old @loose.size + result.count(landing => landing.fate == :loose)

  var surface = Surface.of(@marks, @throws)
  var landings = List<Landing>()
  for toss in tosses { landings.push(@land(toss, edit surface)) }
  @throws += 1
  proof drying_is_one_way(@marks, old @throws, @throws)
  landings
}

// A dot sticks at the first place in its skid where it touches wet glue, and nowhere else.
fn Card.land(edit self, toss: Toss, edit surface: Surface) -> Landing {
  proved require surface.maps(@marks, @throws)
  claim surface.maps(@marks, @throws) and @throws == old @throws
  claim result == toss.landing_on(old @marks, @throws, old @loose.size)
  claim result.step < toss.skid.size
  claim every step in 0..result.step {
    not touches_wet_glue(old @marks, @throws, toss.dot_at(step).disc)
  }

  spec dot = toss.dot_at(result.step)
  claim (result.fate == :stuck) == touches_wet_glue(old @marks, @throws, dot.disc)
  claim result.fate == :stuck or result.step == toss.skid.size - 1
  claim (result.fate == :loose)
    == (result.fate != :stuck and dot.disc.center.is_on_card() and old @loose.size < most_loose)
  claim @marks
    == if result.fate == :stuck {
      old @marks + [Frozen.of(Mark.dot(dot, @throws))]
    } else {
      old @marks
    }

  claim @loose == if result.fate == :loose { old @loose + [Frozen.of(dot)] } else { old @loose }

  for step in 0..toss.skid.size {
    here = toss.dot_at(step)
    if surface.catches(here.disc) {
      surface.paint(here.disc, false)
      @marks.push(Frozen.of(Mark.dot(here, @throws)))
      return Landing { fate: :stuck, step }
    }
  }

  step = toss.skid.size - 1
  if not toss.skid[step].is_on_card() or @loose.size == most_loose {
    return Landing { fate: :lost, step }
  }

  @loose.push(Frozen.of(toss.dot_at(step)))
  Landing { fate: :loose, step }
}

// Sheds every loose dot, and returns them.
pub fn Card.tip(edit self) -> List<Frozen<Dot>> {
  claim @loose.is_empty() and result == old @loose
  claim @marks == old @marks and @throws == old @throws

  replace(edit @loose, [])
}
