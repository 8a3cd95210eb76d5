// A set of the card's places, with a cell for each. It's far larger than a Region, but quick to
// change and to ask about. What the places stand for is up to its owner.
import ./geometry { Disc, card_height, card_width }
import ./marks { LaidGlue, Line, Mark, beads_cover, covers }
import ./region { Region, spans_have }

pub type Mask { cells: List<Bool> }
  claim @cells.size == card_width * card_height

pub spec fn Mask.has(self, x: Int, y: Int) -> Bool {
  require 0 <= x < card_width and 0 <= y < card_height

  @cells[y * card_width + x]
}

pub fn Mask.nowhere() -> Mask {
  claim every y in 0..card_height {
    every x in 0..card_width { not result.has(x, y) }
  }

  Mask { cells: List.filled(card_width * card_height, false) }
}

pub fn Mask.whole_card() -> Mask {
  claim every y in 0..card_height {
    every x in 0..card_width { result.has(x, y) }
  }

  Mask { cells: List.filled(card_width * card_height, true) }
}

// Puts the places under a mark in the mask, or takes them out of it. The rest stay as they were.
pub fn Mask.paint_mark(edit self, mark: Mark, is_in: Bool) {
  claim every y in 0..card_height {
    every x in 0..card_width {
      @has(x, y) == if covers(mark, x, y) { is_in } else { old @has(x, y) }
    }
  }

  match mark {
    :glue(laid) => match laid.spread {
      :line(line) => @paint_line(laid.within.value, line, is_in)
      :coat => @paint_region(laid.within.value, is_in)
    }
    :dot(dot, _) => @paint_disc(dot.disc, is_in)
  }
}

// Whether a walk through a region has passed this place, once it has done so many spans of `row`.
spec fn is_passed(region: Region, row: Int, spans: Int, x: Int, y: Int) -> Bool {
  if y == row { spans_have(region.rows[row][..spans], x) } else { y < row and region.has(x, y) }
}

pub fn Mask.paint_region(edit self, region: Region, is_in: Bool) {
  claim every y in 0..card_height {
    every x in 0..card_width {
      @has(x, y) == if region.has(x, y) { is_in } else { old @has(x, y) }
    }
  }

  for row, spans in region.rows {
    for done, span in spans {
      invariant every y in 0..card_height {
        every x in 0..card_width {
          @has(x, y) == if is_passed(region, row, done, x, y) { is_in } else { old @has(x, y) }
        }
      }

      for column in max(span.from, 0)..min(span.to, card_width) {
        @cells[row * card_width + column] = is_in
      }
    }
  }
}

fn Mask.paint_line(edit self, region: Region, line: Line, is_in: Bool) {
  claim every y in 0..card_height {
    every x in 0..card_width {
      @has(x, y)
        == if region.has(x, y) and beads_cover(line.beads, line.radius, x, y) {
          is_in
        } else {
          old @has(x, y)
        }
    }
  }

  for center in line.beads {
    @paint_within(region, Disc { center, radius: line.radius }, is_in)
  }
}

fn Mask.paint_within(edit self, region: Region, disc: Disc, is_in: Bool) {
  claim every y in 0..card_height {
    every x in 0..card_width {
      @has(x, y) == if region.has(x, y) and disc.covers(x, y) { is_in } else { old @has(x, y) }
    }
  }

  (left, right) = disc.columns()
  (top, bottom) = disc.rows()
  for row in top..bottom {
    invariant every y in 0..card_height {
      every x in 0..card_width {
        @has(x, y)
          == if y < row and region.has(x, y) and disc.covers(x, y) { is_in } else { old @has(x, y) }
      }
    }

    for done, span in region.rows[row] {
      invariant every y in 0..card_height {
        every x in 0..card_width {
          @has(x, y)
            == if is_passed(region, row, done, x, y) and disc.covers(x, y) {
              is_in
            } else {
              old @has(x, y)
            }
        }
      }

      for column in max(left, span.from)..min(right, span.to) {
        invariant every y in 0..card_height {
          every x in 0..card_width {
            @has(x, y)
              == if (is_passed(region, row, done, x, y) or (y == row and span.from <= x < column))
                  and disc.covers(x, y) {
                    is_in
                  } else {
                    old @has(x, y)
                  }
          }
        }

        if disc.covers(column, row) { @cells[row * card_width + column] = is_in }
      }
    }
  }
}

pub fn Mask.paint_disc(edit self, disc: Disc, is_in: Bool) {
  claim every y in 0..card_height {
    every x in 0..card_width {
      @has(x, y) == if disc.covers(x, y) { is_in } else { old @has(x, y) }
    }
  }

  (left, right) = disc.columns()
  (top, bottom) = disc.rows()
  for row in top..bottom {
    invariant every y in 0..card_height {
      every x in 0..card_width {
        @has(x, y) == if y < row and disc.covers(x, y) { is_in } else { old @has(x, y) }
      }
    }

    for column in left..right {
      invariant every y in 0..card_height {
        every x in 0..card_width {
          @has(x, y)
            == if (y < row or (y == row and x < column)) and disc.covers(x, y) {
              is_in
            } else {
              old @has(x, y)
            }
        }
      }

      if disc.covers(column, row) { @cells[row * card_width + column] = is_in }
    }
  }
}

pub fn Mask.touches(self, disc: Disc) -> Bool {
  claim result == any y in 0..card_height {
    any x in 0..card_width { disc.covers(x, y) and @has(x, y) }
  }

  (left, right) = disc.columns()
  (top, bottom) = disc.rows()
  for row in top..bottom {
    invariant every y in 0..row {
      every x in 0..card_width { not (y < card_height and disc.covers(x, y) and @has(x, y)) }
    }

    for column in left..right {
      if @cells[row * card_width + column] and disc.covers(column, row) { return true }
    }
  }

  false
}

// Whether any of the mask's places is under this glue.
pub fn Mask.touches_glue(self, laid: LaidGlue) -> Bool {
  claim result == any y in 0..card_height {
    any x in 0..card_width { covers(:glue(laid), x, y) and @has(x, y) }
  }

  region = laid.within.value
  match laid.spread {
    :line(line) =>
      line.beads.any(center => @touches_within(region, Disc { center, radius: line.radius }))
    :coat => @touches_region(region)
  }
}

fn Mask.touches_within(self, region: Region, disc: Disc) -> Bool {
  claim result == any y in 0..card_height {
    any x in 0..card_width { region.has(x, y) and disc.covers(x, y) and @has(x, y) }
  }

  (left, right) = disc.columns()
  (top, bottom) = disc.rows()
  for row in top..bottom {
    invariant every y in 0..min(row, card_height) {
      every x in 0..card_width { not (region.has(x, y) and disc.covers(x, y) and @has(x, y)) }
    }

    for done, span in region.rows[row] {
      invariant every x in 0..card_width {
        not (spans_have(region.rows[row][..done], x) and disc.covers(x, row) and @has(x, row))
      }

      for column in max(left, span.from)..min(right, span.to) {
        if @cells[row * card_width + column] and disc.covers(column, row) { return true }
      }
    }
  }

  false
}

fn Mask.touches_region(self, region: Region) -> Bool {
  claim result == any y in 0..card_height {
    any x in 0..card_width { region.has(x, y) and @has(x, y) }
  }

  for row, spans in region.rows {
    for done, span in spans {
      invariant every x in 0..card_width { not (spans_have(spans[..done], x) and @has(x, row)) }

      for column in max(span.from, 0)..min(span.to, card_width) {
        if @cells[row * card_width + column] { return true }
      }
    }
  }

  false
}
