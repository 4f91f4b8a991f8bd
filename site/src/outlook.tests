import ./neighbors { Aim }
import ./handmade

type StreetIndex = Int where 0 <= it < 12

test "a peek at where your throw stops agrees with what then happens" (
  index: StreetIndex,
  aims: (Aim, Aim),
) {
  var game = Game(handmade.streets[index])
  for aim in [aims.0, aims.1] {
    made = game.foresee(0, aim)
    match at(game, 0, made.legs[0].to.x) {
      :blocked => expect false
      :yours => expect made.legs.size == 1 and made.ending == :landed_home
      :kept(neighbor) => expect made.legs.size == 1 and made.ending == :kept(neighbor)
      :returned(neighbor) => expect made.legs.size == 1 and made.ending == :returned(neighbor)
      :thrown(thrower, flown, _) =>
        expect made.legs[1].thrower == :neighbor(thrower) and made.legs[1].to == flown.rest
    }

    _ = game.throw(0, aim)
  }
}

test "nothing stops in a shed, a fence or a wall" {
  expect at(Game(handmade.streets[4]), 0, each(0, 240, 640, 1199)) == :blocked
}
