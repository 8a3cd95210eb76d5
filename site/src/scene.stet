// What the table shows, which is a card and the dots that are moving over it.
import ./air { Air, Settled }
import ./card { Card }
import ./project { Motion, Move }
import ./wet_glue { WetGlue }

// A painter can add to what it has painted for as long as three counts stay the same. `edition`
// goes up when the card is swapped for another, `sheddings` when loose dots are taken off it or
// moved, and `coverings` when its stencils change. `changes` goes up whenever there's anything new
// to paint.
pub type Scene {
  pub readonly card: Card,
  pub readonly wet_glue: WetGlue,
  pub readonly air: Air = Air(),
  pub readonly edition: Int = 0,
  pub readonly sheddings: Int = 0,
  pub readonly coverings: Int = 0,
  pub readonly changes: Int = 0,
}
  // Finding the wet glue is too slow to do on every frame, so it's kept.
  claim @wet_glue == WetGlue.of(@card)
  claim every pub method { @changes > old @changes }

pub fn Scene.new(take card: Card) -> Scene { Scene { wet_glue: WetGlue.of(card), card } }

// Shows another card, with nothing moving.
pub fn Scene.cut_to(edit self, take card: Card) {
  claim @card == card and @air.is_still() and @edition > old @edition

  @wet_glue = WetGlue.of(card)
  @card = card
  @air = Air()
  @edition += 1
  @changes += 1
}

// Shows the move that turned the scene's card into this one.
pub fn Scene.follow(edit self, move: Move, motion: Motion, take card: Card) {
  claim @card == card

  // Nothing that's been painted leaves the card without the painter being told.
  claim if move.turns(old @card, card, motion) {
    @card.marks.starts_with(old @card.marks)
      and (@sheddings > old @sheddings or @card.loose.starts_with(old @card.loose))
      and (@coverings > old @coverings or @card.cover == old @card.cover)
  }

  @air.show(move, motion, card)
  @wet_glue = WetGlue.of(card)
  @card = card
  if move is :slide(_) or (motion is :shed(dots) and not dots.is_empty()) { @sheddings += 1 }
  if move is :lay(_) | :lift | :slide(_) { @coverings += 1 }
  @changes += 1
}

pub fn Scene.advance(edit self, seconds: F64) {
  claim @card == old @card

  @air.advance(seconds)
  @changes += 1
}

pub fn Scene.settled(self) -> Settled { @air.settled(@card) }

// How many dots are stuck and how many are loose, leaving out any that have yet to come to rest.
pub fn Scene.counts(self) -> (Int, Int) {
  settled = @settled()
  (@card.stuck_count() - (@card.marks.size - settled.marks), settled.loose)
}
