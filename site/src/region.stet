// A set of the card's places, kept as the spans that it has in each row. That's far smaller than a
// map of the card, so every version that Undo keeps can have its own.
import ./geometry { Disc, card_height, card_width }

// The columns of a row from `from` up to, but not including, `to`.
pub data Span { from: Int, to: Int }

pub fn Span.overlaps(self, other: Span) -> Bool { max(@from, other.from) < min(@to, other.to) }

pub const card_row = Span { from: 0, to: card_width }

pub spec fn spans_have(spans: [Span], x: Int) -> Bool {
  any span in spans { span.from <= x < span.to }
}

// The parts of `whole` that none of these spans has, from left to right.
pub fn gaps(spans: [Span], whole: Span) -> List<Span> {
  claim every x in whole.from..whole.to { spans_have(result, x) == not spans_have(spans, x) }

  var found = List<Span>(), from = whole.from
  in_order = spans.sorted_by(span => span.from)
  for done, span in in_order {
    invariant every earlier in in_order[..done] { earlier.to <= max(from, earlier.from) }
    invariant every gap in found {
      gap.to <= from and every later in in_order[done..] { gap.to <= later.from }
    }

    invariant every x in whole.from..min(from, whole.to) {
      spans_have(found, x) == not spans_have(in_order[..done], x)
    }

    if span.from >= span.to { continue }
    to = min(span.from, whole.to)
    if from < to { found.push(Span { from, to }) }
    from = max(from, span.to)
  }

  if from < whole.to { found.push(Span { from, to: whole.to }) }
  found
}

// A row's spans may overlap, and may reach past the card's sides. An inverse has none that do.
pub data Region { rows: List<List<Span>> } where rows.size == card_height

pub spec fn Region.has(self, x: Int, y: Int) -> Bool {
  0 <= x < card_width and 0 <= y < card_height and spans_have(@rows[y], x)
}

pub fn Region.whole_card() -> Region {
  claim every y in 0..card_height {
    every x in 0..card_width { result.has(x, y) }
  }

  Region.union([]).inverse()
}

pub fn Region.union(regions: [Frozen<Region>]) -> Region {
  claim every y in 0..card_height {
    every x in 0..card_width {
      result.has(x, y) == any region in regions { region.has(x, y) }
    }
  }

  Region { rows: List.filled_by(card_height, y => regions.flat_map(region => region.rows[y])) }
}

// The rest of the card.
pub fn Region.inverse(self) -> Region {
  claim every y in 0..card_height {
    every x in 0..card_width { result.has(x, y) == not @has(x, y) }
  }

  Region { rows: @rows.map(row => gaps(row, card_row)) }
}

pub fn Region.is_empty(self) -> Bool {
  claim result == every y in 0..card_height {
    every x in 0..card_width { not @has(x, y) }
  }

  for y, row in @rows {
    for span in row {
      if span.overlaps(card_row) {
        prove @has(max(span.from, 0), y)
        return false
      }
    }
  }

  true
}

pub spec fn Region.meets(self, disc: Disc) -> Bool {
  any y in 0..card_height {
    any x in 0..card_width { disc.covers(x, y) and @has(x, y) }
  }
}

// Whether all of the disc that's on the card is in the region.
pub spec fn Region.holds(self, disc: Disc) -> Bool {
  every y in 0..card_height {
    every x in 0..card_width {
      if disc.covers(x, y) { @has(x, y) }
    }
  }
}

pub fn Region.touches(self, disc: Disc) -> Bool {
  claim result == @meets(disc)

  (left, right) = disc.columns()
  (top, bottom) = disc.rows()
  for row in top..bottom {
    invariant every y in 0..row {
      every x in 0..card_width { not (y < card_height and disc.covers(x, y) and @has(x, y)) }
    }

    for done, span in @rows[row] {
      invariant every x in 0..card_width {
        not (disc.covers(x, row) and spans_have(@rows[row][..done], x))
      }

      for column in max(left, span.from)..min(right, span.to) {
        if disc.covers(column, row) { return true }
      }
    }
  }

  false
}
