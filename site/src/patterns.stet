// Cards to start from. Each is a list of ordinary moves, so it keeps the same rules as any other.
import math { tau }
import ./figure { heart, ring, star }
import ./geometry { Point }
import ./handful { Handful, Papers }
import ./lettering
import ./materials { Glue, Nozzle, Paper }
import ./outline { Outline }
import ./piping { Piping }
import ./project { Move }
import ./vector { Vector }

pub table Pattern | label: Str | tip: Str {
  blank           | "Blank"    | "Draw whatever you like."
  hearts          | "Hearts"   | "Throw showers, and change color as each heart dries."
  cake            | "Cake"     | "Light the candles first, and then do the icing."
  flowers         | "Flowers"  | "Sweep along the middles, then the petals, then the stems."
}

pub fn Pattern.moves(self) -> List<Move> {
  match self {
    :blank => []
    :hearts => [
      glue(:slow, :broad, put(heart(), 525, 375, 320.0)),
      glue(:medium, :round, put(heart(), 525, 385, 205.0)),
      glue(:quick, :round, put(heart(), 525, 395, 105.0)),
    ]
    :cake => cake()
    :flowers => flowers()
  }
}

fn cake() -> List<Move> {
  tiers = "350,450 350,320 700,320 700,450|260,650 260,460 790,460 790,650|190,660 860,660"
  icing = "350,350 ~394,430 437,350 ~481,430 525,350 ~569,430 612,350 ~656,430 700,350"
    + "|260,500 ~313,610 366,500 ~419,610 472,500 ~525,610 578,500 ~631,610 684,500 ~737,610 790,500"
  candles = "425,310 425,215|525,310 525,195|625,310 625,215"
  flame = outline.read("0,-4 ~2.2,-0.6 ~1.6,2 ~-1.6,2 ~-2.2,-0.6 0,-4 0,1")
  [
    glue(:slow, :round, traced(tiers)),
    glue(:medium, :round, traced(icing) + traced(candles)),
    glue(
      :quick,
      :round,
      [(425, 155), (525, 135), (625, 155)].flat_map(((x, y)) => put(flame, x, y, 11.0)),
    ),
  ]
}

fn flowers() -> List<Move> {
  heads = [(225, 270), (525, 220), (825, 270)]
  stems = "225,320 ~215,520 265,700|525,270 ~545,500 520,700|825,320 ~845,520 790,700"
  leaves = "245,620 ~130,610 115,505 ~220,515 245,620|532,590 ~550,470 660,455 ~650,570 532,590"
    + "|532,630 ~420,620 395,520 ~505,525 532,630|812,620 ~835,520 940,505 ~925,610 812,620"
  petal = outline.read("0,-4 ~-4.4,-9 ~-2.6,-13 ~2.6,-13 ~4.4,-9 0,-4")
  petals = heads.flat_map(((x, y)) => {
    List
      .filled_by(6, i => tau * (F64(i) + 0.5) / 6.0)
      .flat_map(turn => put(petal, x, y, 10.0, turn: turn))
  })

  [
    glue(:slow, :round, traced(stems) + traced(leaves)),
    glue(:medium, :fine, petals),
    glue(:quick, :broad, heads.flat_map(((x, y)) => put(ring(), x, y, 10.0))),
  ]
}

// The card that greets a first visit. Its balloons are done, and the rest is wet and waiting.
pub fn welcome() -> List<Move> {
  var moves = balloon(145, 200, :lagoon, :lime)
    + balloon(905, 200, :violet, :pink)
    + balloon(335, 165, :cherry, :pink)
    + balloon(715, 165, :cobalt, :sky)
    + balloon(525, 140, :tangerine, :lemon)
  moves.push(:tip)
  moves.push(glue(:slow, :round, put(lettering.write("Hooray").outline, 525, 560, 11.5)))
  moves.push(glue(:medium, :fine, put(star(), 85, 565, 48.0) + put(star(), 965, 565, 48.0)))
  moves.push(
    glue(:quick, :fine, traced("300,690 ~375,660 ~450,715 ~525,660 ~600,715 ~675,660 750,690"))
  )
  moves
}

// Three pinches color a balloon and dry it, and then a fourth does its string.
fn balloon(x: Int, y: Int, body: Paper, shine: Paper) -> List<Move> {
  coil = List.filled_by(140, i => {
    around = Vector.polar(F64(i) * 0.25, min(F64(i) / 114.0, 1.0))
    Vector { x: around.x * (62.0 - 9.0 * around.y), y: around.y * 78.0 }
  })

  knot = outline.read("0,80 -5,98 5,98 0,80")
  string = outline.read("0,108 ~-14,150 ~16,195 0,235")
  [
    glue(:medium, :round, put([coil] + knot, x, y, 1.0)),
    pinch([body], (x - 45, y - 20), (x - 10, y + 90)),
    pinch([body], (x + 40, y + 40), (x + 25, y - 65)),
    pinch([shine], (x - 45, y - 65), (x - 45, y - 65)),
    glue(:quick, :fine, put(string, x, y, 1.0)),
    pinch([:gold], (x + 48, y + 110), (x + 52, y + 250)),
  ]
}

fn glue(kind: Glue, nozzle: Nozzle, take paths: List<List<Point>>) -> Move {
  :glue(Piping { glue: kind, nozzle, paths })
}

fn pinch(take papers: Papers, from: (Int, Int), to: (Int, Int)) -> Move {
  (start, end) = (Point { x: from.0, y: from.1 }, Point { x: to.0, y: to.1 })
  :throw(Handful { from: start, to: end, amount: :pinch, papers, seed: u32.wrap(from.0 * from.1) })
}

fn put(shape: Outline, x: Int, y: Int, scale: F64, turn: F64 = 0.0) -> List<List<Point>> {
  outline.placed(shape, Vector { x: F64(x), y: F64(y) }, scale, turn: turn)
}

// An outline that's written in the card's own units.
fn traced(notation: Str) -> List<List<Point>> { put(outline.read(notation), 0, 0, 1.0) }
