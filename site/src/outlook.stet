// What would happen next to a zucchini that stopped at some place. It looks just one throw ahead.
import ./flight { Flight }
import ./game { Game }
import ./neighbors { Aim, Neighbor }
import ./obstacles
import ./street { Across, Owner }

pub type Outlook =
  | blocked
  | yours
  | kept(Neighbor)
  | returned(Neighbor)
  | thrown(thrower: Neighbor, flown: Flight, finder: Owner)

pub fn at(game: Game, number: Int, x: Across) -> Outlook {
  zucchini = game.crop[number]
  spot =
    obstacles.resting_place(game.street, x, flight.radius_of(zucchini.heft)) else return :blocked
  :neighbor(owner) = game.street.owner_at(spot) else return :yours
  if zucchini.known_to.has(owner) { return :returned(owner) }
  if game.wanting(zucchini.heft).has(owner) { return :kept(owner) }

  flown = flight.fly(game.street, zucchini.heft, spot, owner.aim())
  :thrown(owner, flown, game.street.owner_at(flown.rest))
}

// At each stop of a real trip, the binoculars show what happens next. That takes for granted that
// `resting_place` knows the spot, which outlook.tests tries for every stop on every street.
pub proof fn agrees_with_trips(game: Game, number: Int, aim: Aim, stop: Int) {
  require 0 <= number < game.crop.size

  spec made = game.foresee(number, aim)

  require 0 <= stop < made.legs.size

  spec spot = made.legs[stop].to

  require obstacles.resting_place(game.street, spot.x, flight.radius_of(made.heft)) == spot

  claim if at(game, number, spot.x) returns seen {
    if stop + 1 < made.legs.size {
      seen is :thrown(thrower, flown, finder)
        and made.legs[stop + 1].thrower == :neighbor(thrower)
        and made.legs[stop + 1].to == flown.rest
        and game.street.owner_at(made.legs[stop + 1].to) == finder
    } else {
      // They look at one stop alone, so they can't know who had it on the way there.
      match made.ending {
        :landed_home => seen is :yours
        :kept(keeper) => seen is :kept(neighbor) and neighbor == keeper
        :returned(sender) => (seen is :returned(neighbor) and neighbor == sender)
          or (made.was_thrown_by(sender) and not game.crop[number].known_to.has(sender))
      }
    }
  }
}
