// A map of where a card is tacky. A throw asks that millions of times, which is too often to
// search the marks, so the answers are worked out once, and proved to be the ones the marks give.
import ./geometry { Disc, card_height, card_width }
import ./marks { Mark, is_tacky }
import ./mask { Mask }

pub type Surface { tacky: Mask }

// Whether this is the map of a card that has these marks, and has had this many throws.
pub spec fn Surface.maps(self, marks: [Frozen<Mark>], throws: Size) -> Bool {
  every y in 0..card_height {
    every x in 0..card_width { @tacky.has(x, y) == is_tacky(marks, throws, x, y) }
  }
}

pub fn Surface.of(marks: [Frozen<Mark>], throws: Size) -> Surface {
  claim result.maps(marks, throws)

  var surface = Surface { tacky: Mask.nowhere() }

  // Until the first wet mark there's nothing to hide, so the marks under it can be skipped.
  var has_wet_glue = false
  for done, mark in marks {
    // Painting the marks from the bottom up leaves the uppermost one showing at each place.
    invariant surface.maps(marks[..done], throws)
    invariant has_wet_glue or every y in 0..card_height {
      every x in 0..card_width { not surface.tacky.has(x, y) }
    }

    is_wet = mark.throws_left(throws) > 0
    if is_wet { has_wet_glue = true }
    if has_wet_glue { surface.tacky.paint_mark(mark.value, is_wet) }
  }

  surface
}

pub fn Surface.catches(self, disc: Disc) -> Bool {
  claim result == any y in 0..card_height {
    any x in 0..card_width { disc.covers(x, y) and @tacky.has(x, y) }
  }

  @tacky.touches(disc)
}

// A dot that has stuck hides the glue that's under it.
pub fn Surface.hide(edit self, disc: Disc) {
  claim every y in 0..card_height {
    every x in 0..card_width {
      @tacky.has(x, y) == (old @tacky.has(x, y) and not disc.covers(x, y))
    }
  }

  @tacky.paint_disc(disc, false)
}
