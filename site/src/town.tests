import ./flight
import ./game { Game }
import ./neighbors { Aim }
import ./routes { Reach }
import ./trip

test "nobody lives on a street twice, and each wish is that of someone who lives there" {
  for plan in streets {
    expect Set.of(plan.owners).size == plan.owners.size and plan.owners.has(:you)
    expect plan.wishes.all(wish => plan.owners.has(:neighbor(wish.neighbor)))
    expect Set.of(plan.wishes.map(wish => wish.neighbor)).size == plan.wishes.size
  }
}

test "every street can be won, with room for error, and needs the neighbors' help" {
  set_time_limit(120s)
  for plan in streets {
    reach = Reach.of(plan, routes.angles)
    var game = Game(plan), needs_help = false
    while game.basket().first() is some(number) {
      trips = reach.good_trips(game, number)
      expect trips.size >= 25
      needs_help = needs_help or trips.all(found => found.legs.size > 1)
      expect game.throw(number, trips[0].legs[0].aim)
    }

    expect game.standing() == :won and game.homecomings() == 0 and needs_help
  }
}

test "whatever anyone throws comes to rest by itself, on the grass or a trampoline" {
  set_time_limit(120s)
  for plan in streets {
    for heft in plan.crop {
      for angle in -75..=75 by 5 {
        for strength in 25..=60 by 5 {
          for leg in trip.follow(plan, heft, Aim { angle, strength }, [], []).legs {
            flown = flight.fly(plan, heft, leg.from, leg.aim)
            expect flown.path.size < 10 * flight.steps_a_second and flown.rest.height is 0 | 26
          }
        }
      }
    }
  }
}
