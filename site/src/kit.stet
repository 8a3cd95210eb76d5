// What's in someone's hand, and the move that a gesture makes with it.
import ./geometry { Point }
import ./materials { Glue, Nozzle }
import ./piping { Piping }
import ./project { Move }

pub data Kit { glue: Glue = :slow, nozzle: Nozzle = :round }

// `path` is everywhere that the pointer went while it was down.
pub fn Kit.move_along(self, path: [Point]) -> Move? {
  if not path.any(point => point.is_on_card()) { return none }
  :glue(Piping { glue: @glue, nozzle: @nozzle, paths: [path] })
}
