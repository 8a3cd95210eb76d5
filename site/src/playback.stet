// What the table shows from moment to moment: dots on the move, and Replay. Nothing here changes
// the card.
import ./card { Card }
import ./project { Motion, Move }
import ./scene { Scene }

// The studio puts its card here as the page starts, before anything is seen.
pub var scene = Scene(Card())

// Ends any replay or animation, and shows this card.
pub fn show_card(take card: Card) {
  replay.stop()
  @scene.cut_to(card)
}

// Ends any replay, and sets off the dots of the move that has just made this card.
pub fn show_move(move: Move, motion: Motion, take card: Card) {
  if replay.running { show_card(card) }
  @scene.follow(move, motion, card)
}

live is_moving = not @scene.air.is_still()

// For someone who has asked for less motion, a move is over in one frame.
task animate {
  run while @is_moving

  speed = if Window.matches_media("(prefers-reduced-motion: reduce)") { 1000.0 } else { 1.0 }
  var last_frame = await Window.next_frame()
  loop {
    now = await Window.next_frame()
    @scene.advance(speed * (now - last_frame) / 1000.0)
    last_frame = now
  }
}

// Shows a card being made again, by playing its moves on a spare one.
pub action replay(moves: List<Move>) {
  skip if running

  var card = Card()
  @scene.cut_to(card)
  for move in moves {
    await sleep(450ms)
    if move is not :throw(_) { await until @scene.air.flights.is_empty() }
    motion = move.apply(edit card)
    @scene.follow(move, motion, card)
    if move is :tip { await until not @is_moving }
  }

  await until not @is_moving
}

pub live is_replaying = replay.running
