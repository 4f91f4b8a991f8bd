import ./street { Owner }

const relay_row = Street {
  owners: [:you, :neighbor(:june), :neighbor(:mabel), :neighbor(:gus)],
  wishes: [Wish { neighbor: :june, heft: :medium }, Wish { neighbor: :gus, heft: :medium }],
  crop: [:medium, :medium],
}

const next_door = Aim { angle: 25, strength: 55 }
const fumble = Aim { angle: 0, strength: 25 }

test "a neighbor whose wish is filled throws the next one on" {
  var game = Game(relay_row)
  expect game.throw(1, next_door)
  expect game.crop[1].keeper == :june and game.basket() == [0] and game.standing() == :playing
  expect game.throw(0, next_door)
  expect game.crop[0].keeper == :gus and game.standing() == :won and game.homecomings() == 0
}

test "a neighbor doesn't keep the wrong size" {
  var game = Game(Street { ..relay_row, crop: [:giant] })
  expect game.throw(0, next_door)
  expect game.turns[0].trip.passers().first() == :june and game.basket() == [0]
}

test "a zucchini that has been kept can't be thrown again" {
  var game = Game(relay_row)
  expect game.throw(0, next_door)
  expect not game.throw(0, next_door) and not game.throw(2, next_door)
}

test "neighbors remember a zucchini from one throw to the next, but not its twin" {
  var game = Game(Street { ..relay_row, wishes: [] })
  expect game.throw(0, next_door) and game.throw(0, next_door) and game.throw(1, next_door)
  expect game.turns.map(turn => turn.trip.passers().size) == [3, 0, 3]
  expect game.turns[1].trip.ending == :returned(:june)
}

test "the third throw to come home loses the street" {
  var game = Game(relay_row)
  expect game.throw(0, fumble) and game.throw(1, fumble) and game.standing() == :playing
  expect game.throw(0, fumble) and game.standing() == :lost
  expect not game.throw(0, next_door)
}

test "over a whole game, nobody throws the same zucchini twice" (throws: List<(Bool, Aim)>) {
  owners: List<Owner> = [:neighbor(:june), :you, :neighbor(:gus), :neighbor(:hank)]
  var game = Game(Street { ..relay_row, owners })
  for (is_first, aim) in throws {
    _ = game.throw(if is_first { 0 } else { 1 }, aim)
  }

  passes = game.turns.flat_map(turn => turn.trip.passers().map(who => (turn.number, who.name)))
  expect Set.of(passes).size == passes.size
  expect game.homecomings() <= 3
}
