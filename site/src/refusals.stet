// The moves that the page won't make, and so leave nothing to undo.
import widgets/toasts
import ./card { Card }
import ./cover { most_stencils }
import ./project { Move }

// A stencil needs a shape, and room. Only the lack of room needs explaining.
pub fn is_refused(move: Move, card: Card) -> Bool {
  match move {
    :lay(stencil) if stencil.shape.places().misses_the_card() => true
    :lay(_) if not card.can_lay() => {
      toasts.show(
        "Only {most_stencils} stencils can be down at once. Lift one first.",
        kind: :warning,
      )
      true
    }
    :lift => not card.can_lift()
    :slide(drag) => not card.can_slide(drag)
    else => false
  }
}
