// The search for the wet glue that the bar lists and the hint speaks of. It never decides where a
// dot sticks, and it's tested and not proved.
import ./card { Card }
import ./marks { Mark, from_first_wet }
import ./mask { Mask }
import ./materials { Glue }

// Lines of one glue may have been drawn at different times, so they have a range of throws left.
pub data Drying { key glue: Glue, fewest: Int, most: Int }

pub fn Drying.text(self) -> Text {
  throws = @most.with_noun("throw", "throws")
  if @fewest == @most { "{throws} left" } else { "{@fewest}–{throws} left" }
}

// `drying` has each glue that a dot could stick to if there were no stencils, from the quickest to
// the slowest. `is_all_under_stencils` is false if there's none.
pub data WetGlue { drying: List<Drying>, is_all_under_stencils: Bool }

pub fn WetGlue.of(card: Card) -> WetGlue {
  // The scene begins with a bare card, and making a mask for that would hold up the page's opening.
  if card.marks.is_empty() { return WetGlue { drying: [], is_all_under_stencils: false } }

  // Glue goes on drying under a stencil, so the bar looks for it all over the card.
  batches = wet_batches(card, Mask.whole_card())
  drying = Glue.all.filter_map(glue => {
    left = batches.filter(batch => batch.glue == glue).map(batch => batch.throws_left)
    Drying { glue, fewest: try left.min(), most: try left.max() }
  })

  is_all_under_stencils = card.has_stencil()
    and not batches.is_empty()
    and wet_batches(card, clear_of_stencils(card)).is_empty()
  WetGlue { drying, is_all_under_stencils }
}

fn clear_of_stencils(card: Card) -> Mask {
  var places = Mask.whole_card()
  places.paint_region(card.cover.covered.value, false)
  places
}

// The lines and coats of one glue that were made between the same two throws, and so dry together.
data Batch { glue: Glue, throws_left: Int }

fn wet_batch_of(mark: Mark, throws: Size) -> Batch? {
  :glue(laid) = mark else return none
  throws_left = mark.throws_left(throws)
  if throws_left > 0 { Batch { glue: laid.glue, throws_left } } else { none }
}

// Each batch that's wet, and is uppermost at one of the places that are `in_sight`. The search goes
// from the top down, and each mark takes its places out of sight.
fn wet_batches(card: Card, take in_sight: Mask) -> List<Batch> {
  wet = Set.of(card.marks.filter_map(mark => wet_batch_of(mark.value, card.throws)))
  var found = List<Batch>()
  for mark in reverse from_first_wet(card.marks, card.throws) {
    if found.size == wet.size { break }
    if mark.value is :glue(laid)
        and wet_batch_of(mark.value, card.throws) is some(batch)
        and not found.has(batch)
        and in_sight.touches_glue(laid) {
      found.push(batch)
    }

    in_sight.paint_mark(mark.value, false)
  }

  found
}
