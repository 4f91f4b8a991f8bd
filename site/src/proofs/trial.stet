// Why a trial that has tried every angle in vain may give up.
part of trial

// Take any game of this street in which the named wishes are all still unfilled, as they are at its
// start. No throw of yours there fills one. So no order of throws ever does.
pub proof fn named_wishes_stay_unfilled(over: Trial, game: Game, number: Int, aim: Aim) {
  require over.tried == angles.size and game.street == over.game.street
  require every wish in over.unfilled() { not game.has_kept_one(wish.neighbor) }
  require 0 <= number < game.crop.size and aim.strength <= your_best_strength
  require game.foresee(number, aim) returns _

  spec made = game.foresee(number, aim)

  claim if made.ending is :kept(keeper) { not over.game.is_waiting(keeper, made.heft) }

  // If it did, the same throw would have worked in the trial, which tried it and saw it come home.
  if made.ending is :kept(keeper) and over.game.is_waiting(keeper, made.heft) {
    has_every_angle(aim.angle)
    prove over.game.wanting(made.heft).has(keeper)
    twin = first_in_basket(over.game, made.heft) else return
    prove comes_home(over.game, twin, aim)
    routes.delivery_carries_over(game, number, over.game, twin, aim)
  }
}

proof fn has_every_angle(angle: Int) {
  require -75 <= angle <= 75
  claim angles.has(angle)
}
