// Each test here is of something that a street's advice says about that street. What it says about
// wishes and weights in general is tested in game.tests and flight.tests.
import ./flight
import ./game { Game }
import ./obstacles
import ./routes { Reach }
import ./trip { Leg, Trip }

fn street_that_says(words: Str) -> Street {
  streets.first_where(plan => plan.advice.contains(words)) else panic("none says \"{words}\"")
}

// A trip from each spot that you can hit with each size. With no wishes, it goes as far as it can.
fn every_trip(plan: Street) -> List<Trip> {
  Reach.of(plan, routes.angles).aims.map((place, aim) => trip.follow(plan, place.0, aim, [], []))
}

fn deliveries_of(plan: Street, heft: Heft) -> List<Trip> {
  number = plan.crop.find(heft) else panic("it isn't in the crop")
  Reach.of(plan, routes.angles).deliveries(Game(plan), number)
}

fn hits_the_shed(plan: Street, heft: Heft, leg: Leg) -> Bool {
  flown = flight.fly(plan, heft, leg.from, leg.aim)
  reach = obstacles.shed_half_width + flight.radius_of(heft)
  flown.bumps.any(bump => {
    bump.surface == :wood and (flown.path[bump.step].x - F64(plan.props[0].x)).abs() <= reach + 1.0
  })
}

test "the medium one won't reach Mabel, but it reaches Gus" {
  plan = street_that_says("The medium one won't reach Mabel, but Gus is closer.")
  mediums = every_trip(plan).filter(made => made.heft == :medium)
  finders = mediums.map(made => plan.owner_at(made.first_stop()))
  expect finders.count(finder => finder == :neighbor(:mabel)) == 0
  expect finders.has(:neighbor(:gus))
}

test "Gus can hardly miss the shed, and it matters where he hits it" {
  plan = street_that_says("Gus can hardly miss that shed, but it matters where he hits it.")
  passed = every_trip(plan).filter(made => made.passers().first() == :gus)
  hits = passed.filter(made => hits_the_shed(plan, made.heft, made.legs[1]))
  expect hits.size * 100 > passed.size * 85
  expect Set.of(hits.map(made => plan.owner_at(made.legs[1].to))).size > 1
}

test "Walt sends things back, and the medium one has to overshoot Hank" {
  plan = street_that_says("Walt sends things straight back, and some routes have to overshoot.")
  walts =
    every_trip(plan).flat_map(made => made.legs.filter(leg => leg.thrower == :neighbor(:walt)))
  expect not walts.is_empty() and walts.all(leg => leg.to.x < leg.from.x)
  found = deliveries_of(plan, :medium)
  expect not found.is_empty() and found.all(made => made.was_thrown_by(:lucia))
}

test "a treetop can be just what you need" {
  plan = street_that_says("which can be just what you need.")
  expect plan.crop.flat_map(heft => deliveries_of(plan, heft)).any(made => {
    made.legs.any(leg => {
      flight.fly(plan, made.heft, leg.from, leg.aim).bumps.any(bump => bump.surface == :leaves)
    })
  })
}

test "Otto can clear Mabel's fence, with every size" {
  plan = street_that_says("He can still clear her fence.")
  cleared = every_trip(plan).filter(made => {
    made.legs.any(leg => leg.thrower == :neighbor(:otto) and leg.to.x > plan.props[0].x)
  })

  expect Heft.all.all(heft => cleared.any(made => made.heft == heft))
}

expect street_that_says("There's nothing in the way here").props.is_empty()

test "the way to the right can begin on the left" {
  plan = street_that_says("Sometimes the way to the right begins on the left.")
  expect deliveries_of(plan, :giant).any(made => {
    made.first_stop().x < plan.home().x < made.legs[made.legs.size - 1].to.x
  })
}
