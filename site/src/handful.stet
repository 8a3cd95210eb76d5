// How a handful spreads. This only proposes where each dot skates. The card decides what sticks.
import json { Json }
import math { pi, tau }
import random { Rng }
import ./card { Toss }
import ./geometry { Point }
import ./materials { Amount, Paper }
import ./vector { Vector, distance }

// This is less than the smallest dot's width, so a skating dot can't jump over a line.
const stride = 4.0

// A shorter sweep than this is a shaky click, and has no direction.
const shortest_sweep = 20.0

const most_dots = 4000

pub type Papers = List<Paper> where it.size >= 1

// A handful that's swept from one point to another, or dropped if they're the same. The same
// handful always spreads in the same way, which is how a saved card can be made again.
pub data Handful { from: Point, to: Point, amount: Amount, papers: Papers, seed: u32 }
pub Handful is Json

pub fn Handful.tosses(self) -> List<Toss> {
  claim every toss in result { @papers.has(toss.paper) and 3 <= toss.radius <= 5 }

  var rng = random.new(@seed), tosses = List<Toss>()
  count = @dot_count()
  for i in 0..count {
    // Dots that land later are further along the sweep.
    progress = F64(i) / F64(count) * 0.9 + rng.float() * 0.1
    tosses.push(Toss {
      paper: @papers[rng.below(@papers.size)],
      radius: rng.between(3, 5),
      skid: @skid(progress, edit rng),
    })
  }

  tosses
}

// A sweep covers more of the card than a drop, so it takes more dots to lie as thickly.
fn Handful.dot_count(self) -> Int {
  if @heading() is none { return @amount.dots }
  area = 1.0 + 2.0 * distance(@from, @to) / (pi * @amount.spread)
  (F64(@amount.dots) * area).to_int_clamped(0, most_dots)
}

// The direction that the hand was moving in, or none if the handful was just dropped.
pub fn Handful.heading(self) -> F64? {
  sweep = Vector.of(@to) - Vector.of(@from)
  if sweep.length() < shortest_sweep { none } else { sweep.angle() }
}

// A dot skates along a slight curve, outward from a drop or onward from a sweep. Its skid is
// centered on a place within the spread, so that the handful stays where it was aimed.
fn Handful.skid(self, progress: F64, edit rng: Rng) -> List<Point> {
  outward = rng.float() * tau
  offset = @amount.spread * (0.76 * rng.float().sqrt() + 0.17 * wobble(edit rng))
  middle = Vector.of(@from).toward(Vector.of(@to), progress) + Vector.polar(outward, offset)

  var angle = (@heading() else outward) + 1.1 * wobble(edit rng)
  curl = 0.05 * wobble(edit rng)
  length = (0.25 + rng.float()) * min(@amount.spread * 0.5, 75.0)

  var place = middle - Vector.polar(angle, length * 0.6), skid = List<Point>()
  for _ in 0..=(length / stride).to_int_clamped() {
    skid.push(place.rounded())
    place += Vector.polar(angle, stride)
    angle += curl
  }

  skid
}

// A number between -1.5 and 1.5, which is usually near zero.
fn wobble(edit rng: Rng) -> F64 { rng.float() + rng.float() + rng.float() - 1.5 }
