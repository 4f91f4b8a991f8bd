// Why the search in routes.stet may skip most throws.
part of routes

// Only where your throw stops matters to the rest of its trip.
pub proof fn only_the_stop_matters(game: Game, number: Int, one: Aim, other: Aim) {
  require 0 <= number < game.crop.size

  spec first = game.foresee(number, one)
  spec second = game.foresee(number, other)

  require first.legs[0].to == second.legs[0].to

  claim first.ending == second.ending and first.legs.size == second.legs.size
  claim every i in 1..first.legs.size { first.legs[i] == second.legs[i] }

  chains_agree(game.street, first, second, min(first.legs.size, second.legs.size))
}

// A throw that comes home never opens a route. Whatever can be delivered after it could have been
// delivered before it, by the very same trip.
pub proof fn homecoming_opens_nothing(before: Game, thrown: Int, miss: Aim, number: Int, aim: Aim) {
  require 0 <= number < before.crop.size

  spec after = before.after(thrown, miss)

  require after.homecomings() > before.homecomings()
  require before.foresee(number, aim) returns _ and after.foresee(number, aim) returns _
  require after.foresee(number, aim).ending is :kept(_)

  claim before.foresee(number, aim) == after.foresee(number, aim)

  delivery_carries_over(after, number, before, number, aim)
}

// Until something comes home, a delivery closes no route. Every trip that would have filled some
// other wish is still open, and to any zucchini of that size that you still have.
pub proof fn delivery_closes_nothing(
  before: Game,
  thrown: Int,
  hit: Aim,
  number: Int,
  twin: Int,
  aim: Aim,
) {
  require 0 <= number < before.crop.size

  spec after = before.after(thrown, hit)

  require after.homecomings() == 0
  require after.basket().has(twin) and after.crop[twin].heft == before.crop[number].heft
  require before.foresee(number, aim) returns _ and after.foresee(twin, aim) returns _
  require before.foresee(number, aim).ending is :kept(keeper) and not after.has_kept_one(keeper)

  claim after.foresee(twin, aim) == before.foresee(number, aim)

  delivery_carries_over(before, number, after, twin, aim)
}

// A delivery works just the same where fewer people know the zucchini or are waiting for it, as
// long as its keeper still is.
pub proof fn delivery_carries_over(game: Game, number: Int, easier: Game, twin: Int, aim: Aim) {
  require 0 <= number < game.crop.size and 0 <= twin < easier.crop.size
  require easier.street == game.street and easier.crop[twin].heft == game.crop[number].heft
  require game.foresee(number, aim) returns _ and easier.foresee(twin, aim) returns _

  spec made = game.foresee(number, aim)

  require made.ending is :kept(keeper) and easier.is_waiting(keeper, made.heft)
  require every neighbor: Neighbor {
    (not easier.crop[twin].known_to.has(neighbor) or game.crop[number].known_to.has(neighbor))
      and (not easier.is_waiting(neighbor, made.heft) or game.is_waiting(neighbor, made.heft))
  }

  spec again = easier.foresee(twin, aim)

  claim again == made

  chains_agree(game.street, made, again, min(made.legs.size, again.legs.size))
  prove made.legs[0] == again.legs[0]

  // The same trip can't end sooner, since whoever threw it on still would.
  prove if again.legs.size < made.legs.size {
    made.legs[again.legs.size].thrower == game.street.owner_at(again.legs[again.legs.size - 1].to)
  }

  prove again.legs.size >= made.legs.size

  // Nor can it go on longer, since its keeper is still waiting.
  prove if made.legs.size < again.legs.size {
    again.legs[made.legs.size].thrower == game.street.owner_at(made.legs[made.legs.size - 1].to)
  }
}

// Two trips whose first throws stop on one spot go the same way, for as long as both last.
proof fn chains_agree(plan: Street, one: Trip, other: Trip, count: Int) {
  require 1 <= count <= min(one.legs.size, other.legs.size)
  require one.heft == other.heft and one.legs[0].to == other.legs[0].to
  require every i in 1..count {
    trip.is_passed_on(plan, one.heft, one.legs[i - 1], one.legs[i])
      and trip.is_passed_on(plan, one.heft, other.legs[i - 1], other.legs[i])
  }

  claim every i in 1..count { one.legs[i] == other.legs[i] }

  if count > 1 { chains_agree(plan, one, other, count - 1) }
}
