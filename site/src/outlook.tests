import ./handmade
import ./routes { Reach }
import ./street { Spot, Street }
import ./town { StreetNumber, street_count }

// Peeks at each stop of the trip that this throw would make.
fn expect_peeks_to_agree(game: Game, number: Int, aim: Aim) {
  made = game.foresee(number, aim)
  for stop, leg in made.legs {
    seen = at(game, number, leg.to.x)
    if made.legs.get(stop + 1) is some(next) {
      :thrown(thrower, flown, finder) = seen else panic("it's thrown on from {leg.to.x}")
      expect next.thrower == :neighbor(thrower) and next.to == flown.rest
      expect flown.path[0] == flight.release_point(next.from)
      expect finder == game.street.owner_at(next.to)
      continue
    }

    match made.ending {
      :landed_home => expect seen == :yours
      :kept(neighbor) => expect seen == :kept(neighbor)
      :returned(neighbor) if made.was_thrown_by(neighbor) => {
        // The binoculars look at one stop alone, so they can't know who had it on the way there.
        expect seen is :thrown(thrower, _, _) and thrower == neighbor
      }
      :returned(neighbor) => expect seen == :returned(neighbor)
    }
  }
}

// With no wishes, each trip goes as far as it can. So these are all the stops of every real trip.
test "the binoculars agree with every stop of every trip, on every street" {
  set_time_limit(120s)
  plan = Street { ..town.street_at(each(1..=street_count)), wishes: [] }
  (game, reach) = (Game(plan), Reach.of(plan, routes.angles))
  for (heft, _), aim in reach.aims {
    expect_peeks_to_agree(game, plan.crop.find(heft) else panic("it isn't in the crop"), aim)
  }
}

test "the binoculars agree with every trip once wishes are filled and neighbors remember" (
  street_number: StreetNumber,
  throws: List<(u8, Aim)>,
) {
  var game = Game(town.street_at(street_number))
  for (pick, aim) in throws {
    for number in game.basket() { expect_peeks_to_agree(game, number, aim) }
    _ = game.throw(Int(pick) % game.crop.size, aim)
  }
}

test "a zucchini can stop on the very edge of a trampoline, and no farther out" {
  game = Game(town.street_at(52))
  made = game.foresee(1, Aim { angle: -27, strength: 49 })
  expect made.heft == :medium and made.first_stop() == Spot { x: 117, height: 26 }
  expect at(game, 1, each(43, 117)) != :blocked
  expect at(game, 1, each(42, 118)) == :blocked
}

test "nothing stops in a shed, a fence or a wall" {
  expect at(Game(handmade.streets[4]), 0, each(0, 240, 640, 1199)) == :blocked
}
