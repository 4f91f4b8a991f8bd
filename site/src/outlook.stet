// What would happen next to a zucchini that stopped at some place. It looks just one throw ahead.
import ./flight { Flight }
import ./game { Game }
import ./neighbors { Neighbor }
import ./obstacles
import ./street { Across, Owner }

pub type Outlook =
  | blocked
  | yours
  | kept(Neighbor)
  | returned(Neighbor)
  | thrown(thrower: Neighbor, flown: Flight, finder: Owner)

pub fn at(game: Game, number: Int, x: Across) -> Outlook {
  zucchini = game.crop[number]
  spot =
    obstacles.resting_place(game.street, x, flight.radius_of(zucchini.heft)) else return :blocked
  :neighbor(owner) = game.street.owner_at(spot) else return :yours
  if zucchini.known_to.has(owner) { return :returned(owner) }
  if game.wanting(zucchini.heft).has(owner) { return :kept(owner) }

  flown = flight.fly(game.street, zucchini.heft, spot, owner.aim())
  :thrown(owner, flown, game.street.owner_at(flown.rest))
}
