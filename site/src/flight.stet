// The way that one dot moves, as a formula of the time. Times are in seconds.
import math { pi, tau }
import ./card { Fate }
import ./geometry { Point, card_height }
import ./marks { Dot }
import ./vector { Vector }

// A dot at one instant. `height` is from 0 on the card to 1 near the eye.
pub data Pose { place: Vector, height: F64 = 0.0, spin: F64 = 0.0, opacity: F64 = 1.0 }

// A thrown dot flutters from the hand to the start of its skid, and then skates to the end of it.
// `dot` is how it will lie there, and `whim`, from 0 to 1, makes it flutter unlike the others.
pub data Flight {
  dot: Dot,
  fate: Fate,
  throw: Size,
  hand: Vector,
  skid: List<Point>,
  launch: F64,
  rest: F64,
  whim: F64,
} where skid.size >= 1

pub fn Flight.pose(self, now: F64) -> Pose? {
  if now < @launch { return none }
  touchdown = @rest - min(F64(@skid.size) * 0.018, (@rest - @launch) * 0.4)
  if now < touchdown { return @fluttering(part_of(now, @launch, touchdown)) }
  @skating(part_of(now, touchdown, @rest))
}

fn Flight.fluttering(self, part: F64) -> Pose {
  height = (1.0 - part) * (0.55 + 0.6 * (part * pi).sin())
  sway = Vector.polar(@whim * 40.0, 26.0 * height * (part * 9.0 + @whim * tau).sin())
  Pose {
    place: @hand.toward(Vector.of(@skid[0]), 1.0 - (1.0 - part).powi(3)) + sway,
    height,
    spin: (1.0 - part) * (7.0 + 14.0 * @whim),
    opacity: min(0.3 + part * 8.0, 1.0),
  }
}

fn Flight.skating(self, part: F64) -> Pose {
  steps = (1.0 - (1.0 - part).powi(2)) * F64(@skid.size - 1)
  step = steps.floor().to_int_clamped(0, @skid.size - 1)
  next = @skid[min(step + 1, @skid.size - 1)]
  Pose {
    place: Vector.of(@skid[step]).toward(Vector.of(next), steps - F64(step)),
    opacity: if @fate == :lost { 1.0 - part } else { 1.0 },
  }
}

pub const fall_time = 1.6

// A loose dot on its way off the card. It slides off a tipped card, and hops away from a nozzle.
pub data Fall { dot: Dot, start: F64, is_tipped: Bool, whim: F64 }

pub fn Fall.pose(self, now: F64) -> Pose? {
  pose = if @is_tipped { @sliding(now - @start) } else { @hopping(now - @start) }
  if pose.opacity > 0.0 { pose } else { none }
}

// Each dot clings for a moment of its own, and then gathers speed until it's over the edge.
fn Fall.sliding(self, elapsed: F64) -> Pose {
  time = max(elapsed - 0.15 - 0.5 * @whim, 0.0)
  drop = 1150.0 * time * time
  place = Vector.of(@dot.disc.center) + Vector { x: drop * 0.14 * (@whim * 90.0).sin(), y: drop }
  overhang = max(place.y - F64(card_height), 0.0)
  Pose { place, spin: overhang * (0.02 + 0.05 * @whim), opacity: 1.0 - overhang / 150.0 }
}

fn Fall.hopping(self, elapsed: F64) -> Pose {
  part = min(elapsed / 0.5, 1.0)
  Pose {
    place: Vector.of(@dot.disc.center) + Vector.polar(@whim * tau, 70.0 * part),
    height: 0.4 * part,
    spin: 6.0 * part,
    opacity: 1.0 - part,
  }
}

fn part_of(now: F64, start: F64, end: F64) -> F64 {
  ((now - start) / (end - start)).clamp(0.0, 1.0)
}
