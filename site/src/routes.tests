import ./street { Wish }

const relay_row = Street {
  owners: [:you, :neighbor(:june), :neighbor(:mabel), :neighbor(:gus)],
  wishes: [Wish { neighbor: :gus, heft: :medium }],
  crop: [:medium],
}

test "every angle is tried, once" { expect angles.sorted() == List.filled_by(151, i => i - 75) }

test "the search knows every spot that any throw of yours stops on" {
  reach = Reach.of(relay_row, angles)
  for angle in -75..=75 {
    for strength in 25..=60 {
      rest = flight.fly(relay_row, :medium, relay_row.home(), Aim { angle, strength }).rest
      expect reach.aims.has((Heft.medium, rest))
    }
  }
}

test "each trip that's found really wins" {
  reach = Reach.of(relay_row, angles)
  trips = reach.good_trips(Game(relay_row), 0)
  expect trips.size > 20
  for found in trips {
    var game = Game(relay_row)
    expect game.throw(0, found.your_aim()) and game.standing() == :won
  }
}

test "there's no way to win once the only neighbor in reach knows the zucchini" {
  reach = Reach.of(relay_row, angles)
  var game = Game(relay_row)
  expect reach.can_win(game)
  expect game.throw(0, Aim { angle: 25, strength: 48 })
  expect game.turns[0].trip.ending == :returned(:june) and not reach.can_win(game)
}

test "a wish that's in the way has to be filled first" {
  reach = Reach.of(relay_row, angles)
  wishes = [Wish { neighbor: :june, heft: :medium }, Wish { neighbor: :gus, heft: :medium }]
  var game = Game(Street { ..relay_row, wishes, crop: [:medium, :medium] })
  firsts = reach.good_trips(game, 0)
  expect firsts.all(found => found.keeper() == :june)
  expect game.throw(0, firsts[0].your_aim())
  expect reach.good_trips(game, 1)[0].keeper() == :gus
}

test "a delivery isn't recommended if it would strand a twin" {
  plan = Street {
    owners: [:neighbor(:gus), :you, :neighbor(:priya), :neighbor(:hank), :neighbor(:walt)],
    wishes: [Wish { neighbor: :gus, heft: :medium }, Wish { neighbor: :walt, heft: :medium }],
    crop: [:medium, :medium],
  }

  // After this, the second one can only go to Gus, so the first has to go to Walt.
  reach = Reach.of(plan, [30, -30])
  var game = Game(plan)
  expect game.throw(1, Aim { angle: 30, strength: 36 }) and game.crop[1].known_to.has(:priya)
  expect reach.deliveries(game, 0).any(found => found.keeper() == :gus)
  good = reach.good_trips(game, 0)
  expect not good.is_empty() and good.all(found => found.keeper() == :walt)
}

// A made street may have these, and there are 14,400 ways to pair them off in turn.
test "five twins are searched quickly, even when one of them has nowhere to go" {
  wishers: List<Neighbor> = [:june, :gus, :otto, :lucia, :hank]
  var plan = Street {
    owners: wishers.map(neighbor => :neighbor(neighbor)),
    wishes: wishers.map(neighbor => Wish { neighbor, heft: :small }),
    crop: List.filled(5, :small),
  }

  plan.owners.insert(2, :you)

  // Nothing has come home, so every delivery is a good one.
  reach = Reach.of(plan, angles)
  good = reach.good_trips(Game(plan), 0)
  expect good.size == reach.deliveries(Game(plan), 0).size
  expect Set.of(good.filter_map(found => found.keeper())) == Set.of(wishers)

  fresh = List.filled(5, Zucchini { heft: :small })
  known = Zucchini { heft: :small, known_to: wishers }
  chains: List<Chain> = wishers.map(neighbor => [neighbor])
  expect can_place(fresh, wishers, chains)
  expect not can_place(fresh[..4].list() + [known], wishers, chains)
}
