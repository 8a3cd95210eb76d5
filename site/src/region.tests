import ./helpers { box, disc_at, is_in }

test "gaps are just the columns that no span has, in order and apart" (ends: List<(i8, i8)>) {
  spans = ends.map(((from, to)) => Span { from, to })
  found = gaps(spans, Span { from: -50, to: 50 })
  for x in -130..130 {
    is_free = -50 <= x < 50 and not spans.any(span => span.from <= x < span.to)
    expect found.any(gap => gap.from <= x < gap.to) == is_free
  }

  expect found.all(gap => gap.from < gap.to)
  for i in 1..found.size { expect found[i - 1].to < found[i].from }
}

test "a union has the places of each region, and its inverse has the rest" {
  both = Region.union([Frozen.of(box(10, 10, 20, 20)), Frozen.of(box(15, 15, 2000, 30))])
  for (x, y, is_inside) in [
    (10, 10, true), (9, 10, false), (21, 14, false), (1049, 30, true), (14, 21, false),
  ] {
    expect is_in(both, x, y) == is_inside and is_in(both.inverse(), x, y) != is_inside
  }

  expect Region.whole_card().inverse().is_empty() and not both.is_empty()
  expect box(-30, 10, -1, 20).is_empty()
}

test "a dot touches a region by its very edge, and only on the card" {
  square = box(100, 100, 200, 200)
  expect square.touches(disc_at(95, 150)) and not square.touches(disc_at(94, 150))
  expect square.touches(disc_at(150, 205)) and not square.touches(disc_at(150, 206))
  expect square.touches(disc_at(203, 204)) and not square.touches(disc_at(204, 204))
  expect not box(-30, 10, -1, 20).touches(disc_at(0, 15))
}
