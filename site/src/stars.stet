// The stars that a street can earn.
import ./game { Game }

pub table Star | label: Str {
  emptied      | "Emptied the basket"
  clean        | "Nothing came home"
  unaided      | "No undo or hints"
}

pub fn earned(game: Game, was_aided: Bool) -> List<Star> {
  if game.standing() != :won { return [] }
  Star.all.filter(star => match star {
    :emptied => true
    :clean => game.homecomings() == 0
    :unaided => not was_aided
  })
}
