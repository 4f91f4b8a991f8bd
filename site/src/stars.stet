// The stars that a street can earn.
import ./game { Game }

pub table Star | label: Str {
  emptied      | "Emptied the basket"
  clean        | "Nothing came home"
  unaided      | "No undo or hints"
}

pub fn earned(game: Game, was_aided: Bool) -> List<Star> {
  spec is_emptied = every zucchini in game.crop { zucchini.keeper is not none }
  spec is_clean = every turn in game.turns { turn.trip.ending is :kept(_) }
  claim result.has(:emptied) == is_emptied
  claim result.has(:clean) == (is_emptied and is_clean)
  claim result.has(:unaided) == (is_emptied and not was_aided)

  // What's saved is their number, so none may be counted twice.
  claim result.size == Star.all.count(star => result.has(star))

  if game.standing() != :won { return [] }
  Star.all.filter(star => match star {
    :emptied => true
    :clean => game.homecomings() == 0
    :unaided => not was_aided
  })
}
