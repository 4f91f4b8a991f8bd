import ./flight
import ./game { Game }
import ./neighbors { Aim }
import ./routes { Reach }
import ./trip

test "every street is sound, and can be won" {
  set_time_limit(300s)
  var names = Set<Text>()
  for number in 1..=street_count {
    plan = street_at(number)
    names.add(plan.name)
    expect_sensible_wishes(plan)
    expect_winnable(plan)
  }

  expect names.size == street_count
}

test "every street is listed with its own name and people" {
  number = each(1..=street_count)
  plan = street_at(number)
  expect listing_at(number) == Listing { name: plan.name, owners: plan.owners }
}

// Nobody lives there twice, and each wish is that of someone different who lives there.
fn expect_sensible_wishes(plan: Street) {
  expect Set.of(plan.owners).size == plan.owners.size and plan.owners.has(:you)
  expect plan.wishes.all(wish => plan.owners.has(:neighbor(wish.neighbor)))
  expect Set.of(plan.wishes.map(wish => wish.neighbor)).size == plan.wishes.size
}

// Each throw has room for error, and at least one needs the neighbors' help.
fn expect_winnable(plan: Street) {
  reach = Reach.of(plan, routes.angles)
  var game = Game(plan), needs_help = false
  while game.basket().first() is some(number) {
    trips = reach.good_trips(game, number)
    expect trips.size >= 25
    needs_help = needs_help or trips.all(found => found.legs.size > 1)
    expect game.throw(number, trips[0].your_aim())
  }

  expect game.standing() == :won and game.homecomings() == 0 and needs_help
}

// With no wishes, each trip goes as far as it can, so these are all the flights that there can be.
test "whatever anyone throws comes to rest by itself, on the grass or a trampoline" {
  set_time_limit(120s)
  plan = street_at(each(1..=street_count))
  for heft in Set.of(plan.crop) {
    for angle in -75..=75 {
      for strength in 25..=60 {
        for leg in trip.follow(plan, heft, Aim { angle, strength }, [], []).legs {
          flown = flight.fly(plan, heft, leg.from, leg.aim)
          expect flown.path.size < 10 * flight.steps_a_second and flown.rest.height is 0 | 26
        }
      }
    }
  }
}
