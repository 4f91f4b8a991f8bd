// Each test here is of something that a street's advice says.
import ./flight
import ./obstacles
import ./routes { Reach }
import ./trip { Leg, Trip }

fn street_that_says(words: Str) -> Street {
  streets.first_where(plan => plan.advice.contains(words)) else panic("none says \"{words}\"")
}

// A trip from each spot that you can hit with each size. With no wishes, it goes as far as it can.
fn every_trip(plan: Street) -> List<Trip> {
  Reach.of(plan, routes.angles).aims.map((place, aim) => trip.follow(plan, place.0, aim, [], []))
}

fn hits_the_shed(plan: Street, heft: Heft, leg: Leg) -> Bool {
  flown = flight.fly(plan, heft, leg.from, leg.aim)
  reach = obstacles.shed_half_width + flight.radius_of(heft)
  flown.bumps.any(bump => {
    bump.surface == :wood and (flown.path[bump.step].x - F64(plan.props[0].x)).abs() <= reach + 1.0
  })
}

test "Mabel is out of reach, but Gus isn't" {
  plan = street_that_says("Mabel is out of reach, but Gus isn't.")
  finders = every_trip(plan).map(made => plan.owner_at(made.legs[0].to))
  expect finders.count(finder => finder == :neighbor(:mabel)) == 0
  expect finders.has(:neighbor(:gus))
}

test "Gus can't miss the shed" {
  plan = street_that_says("Gus can't miss that shed, but it matters where he hits it.")
  passed = every_trip(plan).filter(made => made.passers().first() == :gus)
  expect passed.count(made => not hits_the_shed(plan, made.heft, made.legs[1])) == 0
}
