// Each yard is 300 wide. A medium one goes about 370 when Gus or Hank throws it, so they can play
// catch, and about 260 when June does.
const catch_row = Street { owners: [:you, :neighbor(:gus), :neighbor(:hank), :neighbor(:walt)] }
const relay_row = Street { owners: [:you, :neighbor(:june), :neighbor(:mabel), :neighbor(:gus)] }
const next_door = Aim { angle: 25, strength: 55 }

test "a zucchini is thrown on until it reaches someone who wants it" {
  trip = follow(relay_row, :medium, next_door, [:gus], [])
  expect trip.passers() == [:june, :mabel] and trip.keeper() == :gus
  expect trip.legs.map(leg => relay_row.yard_at(leg.to.x)) == [1, 2, 3]
}

test "the first who wants a zucchini keeps it" {
  trip = follow(relay_row, :medium, next_door, [:gus, :june], [])
  expect trip.passers() == [] and trip.ending == :kept(:june)
}

test "a neighbor who gets a zucchini twice on one trip returns it" {
  trip = follow(catch_row, :medium, next_door, [], [])
  expect trip.passers() == [:gus, :hank] and trip.ending == :returned(:gus)
}

test "a neighbor who had a zucchini on an earlier trip returns it" {
  trip = follow(relay_row, :medium, next_door, [:gus], [:mabel])
  expect trip.passers() == [:june] and trip.ending == :returned(:mabel)
}

test "a zucchini that doesn't clear your fence is yours again" {
  trip = follow(relay_row, :medium, Aim { angle: 5, strength: 30 }, [:june], [])
  expect trip.legs.size == 1 and trip.ending == :landed_home
}

test "a neighbor can throw a zucchini into your yard" {
  plan = Street { owners: [:you, :neighbor(:walt), :neighbor(:gus), :neighbor(:june)] }
  trip = follow(plan, :medium, next_door, [], [])
  expect trip.passers() == [:walt] and trip.ending == :landed_home
}
