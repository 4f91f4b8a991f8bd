// The street that's being played, and what you're about to do on it.
import ./aiming
import ./game { Game }
import ./street { Heft }
import ./town

pub var game = Game(town.streets[0])
pub var aim = aiming.to_begin(town.streets[0])

// The number of the zucchini in your hand.
pub var chosen = 0

pub live can_throw = @game.standing() == :playing
pub live chosen_heft: Heft = @game.crop[@chosen].heft

pub fn set_aim(angle: Int, strength: Int) {
  if @can_throw { @aim = aiming.within_limits(angle, strength) }
}

pub fn choose(number: Int) {
  if @can_throw and @game.basket().has(number) { @chosen = number }
}

pub fn throw() {
  if not @game.throw(@chosen, @aim) { return }
  if not @game.basket().has(@chosen) { @chosen = @game.basket().first() else @chosen }
}

pub fn start_over() {
  @game = Game(@game.street)
  @chosen = 0
}
