// A map of where a card is tacky. A throw asks that millions of times, which is too often to
// search the marks, so the answers are worked out once, and proved to be the ones the marks give.
import ./geometry { Coordinate, Disc, card_height, card_width }
import ./marks { Line, Mark, beads_cover, covers, from_first_wet, is_tacky, touches_wet_glue }
import ./materials { Glue }
import ./region { Region, Span, spans_have }

pub type Surface { cells: List<Bool> }
  claim @cells.size == card_width * card_height

spec fn Surface.at(self, x: Int, y: Int) -> Bool {
  require 0 <= x < card_width and 0 <= y < card_height

  @cells[y * card_width + x]
}

// Whether this is the map of a card that has these marks, and has had this many throws.
pub spec fn Surface.maps(self, marks: [Frozen<Mark>], throws: Size) -> Bool {
  every y in 0..card_height {
    every x in 0..card_width { @at(x, y) == is_tacky(marks, throws, x, y) }
  }
}

pub fn Surface.of(marks: [Frozen<Mark>], throws: Size) -> Surface {
  claim result.maps(marks, throws)

  var surface = Surface { cells: List.filled(card_width * card_height, false) }

  // Until the first wet mark there's nothing to hide, so the marks under it can be skipped.
  var has_wet_glue = false
  for done, mark in marks {
    // Painting the marks from the bottom up leaves the uppermost one showing at each place.
    invariant surface.maps(marks[..done], throws)
    invariant has_wet_glue or every cell in surface.cells { not cell }

    is_wet = mark.throws_left(throws) > 0
    if is_wet { has_wet_glue = true }
    if has_wet_glue { surface.paint_mark(mark.value, is_wet) }
  }

  surface
}

fn Surface.paint_mark(edit self, mark: Mark, is_wet: Bool) {
  claim every y in 0..card_height {
    every x in 0..card_width {
      @at(x, y) == if covers(mark, x, y) { is_wet } else { old @at(x, y) }
    }
  }

  match mark {
    :glue(laid) => match laid.spread {
      :line(line) => @paint_line(laid.within.value, line, is_wet)
      :coat => @paint_region(laid.within.value, is_wet)
    }
    :dot(dot, _) => @paint(dot.disc, is_wet)
  }
}

// Whether a walk through a region has passed this place, once it has done so many spans of `row`.
spec fn is_passed(region: Region, row: Int, spans: Int, x: Int, y: Int) -> Bool {
  if y == row { spans_have(region.rows[row][..spans], x) } else { y < row and region.has(x, y) }
}

fn Surface.paint_region(edit self, region: Region, is_wet: Bool) {
  claim every y in 0..card_height {
    every x in 0..card_width {
      @at(x, y) == if region.has(x, y) { is_wet } else { old @at(x, y) }
    }
  }

  for row, spans in region.rows {
    for done, span in spans {
      invariant every y in 0..card_height {
        every x in 0..card_width {
          @at(x, y) == if is_passed(region, row, done, x, y) { is_wet } else { old @at(x, y) }
        }
      }

      for column in max(span.from, 0)..min(span.to, card_width) {
        @cells[row * card_width + column] = is_wet
      }
    }
  }
}

fn Surface.paint_line(edit self, region: Region, line: Line, is_wet: Bool) {
  claim every y in 0..card_height {
    every x in 0..card_width {
      @at(x, y)
        == if region.has(x, y) and beads_cover(line.beads, line.radius, x, y) {
          is_wet
        } else {
          old @at(x, y)
        }
    }
  }

  for center in line.beads {
    @paint_within(region, Disc { center, radius: line.radius }, is_wet)
  }
}

fn Surface.paint_within(edit self, region: Region, disc: Disc, is_wet: Bool) {
  claim every y in 0..card_height {
    every x in 0..card_width {
      @at(x, y) == if region.has(x, y) and disc.covers(x, y) { is_wet } else { old @at(x, y) }
    }
  }

  (left, right) = disc.columns()
  (top, bottom) = disc.rows()
  for row in top..bottom {
    invariant every y in 0..card_height {
      every x in 0..card_width {
        @at(x, y)
          == if y < row and region.has(x, y) and disc.covers(x, y) { is_wet } else { old @at(x, y) }
      }
    }

    for done, span in region.rows[row] {
      invariant every y in 0..card_height {
        every x in 0..card_width {
          @at(x, y)
            == if is_passed(region, row, done, x, y) and disc.covers(x, y) {
              is_wet
            } else {
              old @at(x, y)
            }
        }
      }

      for column in max(left, span.from)..min(right, span.to) {
        invariant every y in 0..card_height {
          every x in 0..card_width {
            @at(x, y)
              == if (is_passed(region, row, done, x, y) or (y == row and span.from <= x < column))
                  and disc.covers(x, y) {
                    is_wet
                  } else {
                    old @at(x, y)
                  }
          }
        }

        if disc.covers(column, row) { @cells[row * card_width + column] = is_wet }
      }
    }
  }
}

pub fn Surface.paint(edit self, disc: Disc, is_wet: Bool) {
  claim every y in 0..card_height {
    every x in 0..card_width {
      @at(x, y) == if disc.covers(x, y) { is_wet } else { old @at(x, y) }
    }
  }

  (left, right) = disc.columns()
  (top, bottom) = disc.rows()
  for row in top..bottom {
    invariant every y in 0..card_height {
      every x in 0..card_width {
        @at(x, y) == if y < row and disc.covers(x, y) { is_wet } else { old @at(x, y) }
      }
    }

    for column in left..right {
      invariant every y in 0..card_height {
        every x in 0..card_width {
          @at(x, y)
            == if (y < row or (y == row and x < column)) and disc.covers(x, y) {
              is_wet
            } else {
              old @at(x, y)
            }
        }
      }

      if disc.covers(column, row) { @cells[row * card_width + column] = is_wet }
    }
  }
}

pub fn Surface.catches(self, disc: Disc) -> Bool {
  claim result == any y in 0..card_height {
    any x in 0..card_width { disc.covers(x, y) and @at(x, y) }
  }

  (left, right) = disc.columns()
  (top, bottom) = disc.rows()
  for row in top..bottom {
    invariant every y in 0..row {
      every x in 0..card_width { not (y < card_height and disc.covers(x, y) and @at(x, y)) }
    }

    for column in left..right {
      if @cells[row * card_width + column] and disc.covers(column, row) { return true }
    }
  }

  false
}

// Whether any of the places that are mapped is under this mark.
fn Surface.meets(self, mark: Mark) -> Bool {
  match mark {
    :glue(laid) => match laid.spread {
      :line(line) => line.beads.any(center => @catches_within(laid.within.value, Disc {
        center,
        radius: line.radius,
      }))
      :coat => @meets_region(laid.within.value)
    }
    :dot(dot, _) => @catches(dot.disc)
  }
}

fn Surface.catches_within(self, region: Region, disc: Disc) -> Bool {
  (left, right) = disc.columns()
  (top, bottom) = disc.rows()
  for row in top..bottom {
    for span in region.rows[row] {
      for column in max(left, span.from)..min(right, span.to) {
        if @cells[row * card_width + column] and disc.covers(column, row) { return true }
      }
    }
  }

  false
}

fn Surface.meets_region(self, region: Region) -> Bool {
  for row, spans in region.rows {
    for span in spans {
      for column in max(span.from, 0)..min(span.to, card_width) {
        if @cells[row * card_width + column] { return true }
      }
    }
  }

  false
}

// The lines and coats of one glue that were made between the same two throws, and so dry together.
pub data Batch { glue: Glue, throws_left: Int }

fn wet_batch_of(mark: Mark, throws: Size) -> Batch? {
  :glue(laid) = mark else return none
  throws_left = mark.throws_left(throws)
  if throws_left > 0 { Batch { glue: laid.glue, throws_left } } else { none }
}

// Each batch that's wet, and has some place that's under no later mark and isn't `left_out`.
pub fn tacky_batches(marks: [Frozen<Mark>], throws: Size, left_out: Region) -> List<Batch> {
  wet = Set.of(marks.filter_map(mark => wet_batch_of(mark.value, throws)))
  var found = List<Batch>()

  // Going from the top down, this maps the places that no mark has covered yet.
  var exposed = Surface { cells: List.filled(card_width * card_height, true) }
  exposed.paint_region(left_out, false)
  for mark in reverse from_first_wet(marks, throws) {
    if found.size == wet.size { break }
    if wet_batch_of(mark.value, throws) is some(batch)
        and not found.has(batch)
        and exposed.meets(mark.value) {
      found.push(batch)
    }

    exposed.paint_mark(mark.value, false)
  }

  found
}
