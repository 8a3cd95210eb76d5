import ./helpers { at }
import ./vector { distance }

fn dropped(amount: Amount, seed: u32 = 1) -> Handful {
  Handful { from: at(500, 400), to: at(500, 400), amount, papers: [:cherry, :sky], seed }
}

fn end_of(toss: Toss) -> Point { toss.skid[toss.skid.size - 1] }

test "nine dots in ten stop within the spread, and on every side" (amount: Amount) {
  ends = dropped(amount).tosses().map(end_of)
  expect ends.size == amount.dots
  expect ends.count(end => distance(end, at(500, 400)) <= amount.spread) * 10 >= ends.size * 9
  for left in [true, false] {
    for above in [true, false] {
      expect ends.count(end => (end.x < 500) == left and (end.y < 400) == above) * 6 > ends.size
    }
  }
}

test "a sweep strews dots all along it, and they skate the way that it went" {
  tosses = Handful { ..dropped(:pinch), from: at(900, 400), to: at(100, 400) }.tosses()
  expect tosses.size == 1915  // That is 260 * (1 + 2 * 800 / (pi * 80)).
  for third in [100, 366, 633] {
    expect tosses.count(toss => third <= end_of(toss).x < third + 267) > 500
  }

  expect tosses.count(toss => end_of(toss).x < toss.skid[0].x) * 10 > tosses.size * 9
}

test "a handful holds just the chosen papers, in about equal parts" {
  papers = dropped(:handful).tosses().map(toss => toss.paper)
  expect papers.all(paper => paper is :cherry | :sky)
  expect 430 < papers.count(paper => paper == :sky) < 570
}

test "the seed alone decides how a handful falls" {
  expect dropped(:pinch).tosses() == dropped(:pinch).tosses()
  expect dropped(:pinch).tosses() != dropped(:pinch, seed: 2).tosses()
}

test "no dot skips further than its own width" (from: Point, to: Point, seed: u32) {
  for toss in Handful { ..dropped(:pinch, seed), from, to }.tosses() {
    for i in 1..toss.skid.size {
      expect distance(toss.skid[i - 1], toss.skid[i]) < F64(2 * toss.radius)
    }
  }
}
