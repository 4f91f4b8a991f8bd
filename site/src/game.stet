// A game of one street: where each zucchini is, who has had it, and the throws so far.
import ./flight
import ./neighbors { Aim, Neighbor }
import ./street { Heft, Street, Wish }
import ./trip { Trip }

// The street is lost when this many throws have come home.
pub const max_homecomings = 3

// A zucchini is in your basket unless it has a keeper. `known_to` has those who have thrown it on.
pub data Zucchini { heft: Heft, keeper: Neighbor? = none, known_to: List<Neighbor> = [] }

// `number` is the zucchini's place in the crop.
pub data Turn { number: Int, trip: Trip }

// Your own part in a turn, from which the rest follows.
pub data Throw { number: Int, aim: Aim }

pub type Standing = playing | won | lost

pub type Game {
  pub readonly street: Street,
  pub readonly crop: List<Zucchini>,
  pub readonly turns: List<Turn>,
}
  // No zucchini is ever made, lost or changed in size.
  claim @crop.size == @street.crop.size
  claim every i, zucchini in @crop { zucchini.heft == @street.crop[i] }

  // Nobody is left with a zucchini that they didn't wish for, or with two.
  claim every zucchini in @crop {
    if zucchini.keeper is some(neighbor) {
      @street.wishes.has(Wish { neighbor, heft: zucchini.heft })
    }
  }
  claim every i, one in @crop {
    every j, other in @crop { i == j or one.keeper is none or one.keeper != other.keeper }
  }

  // Every trip begins with a throw.
  claim every turn in @turns { turn.trip.legs.size > 0 }

  // A zucchini is with a neighbor just if one of its trips ended there.
  claim every turn in @turns { 0 <= turn.number < @crop.size }
  claim every number, zucchini in @crop {
    every neighbor: Neighbor {
      (zucchini.keeper == neighbor) == any turn in @turns {
        turn.number == number and turn.trip.ending == :kept(neighbor)
      }
    }
  }

  // It's known to just those who have thrown it on, and none of them throws it on a later turn.
  claim every number, zucchini in @crop {
    every neighbor: Neighbor {
      zucchini.known_to.has(neighbor)
        == any turn in @turns { turn.number == number and turn.trip.was_thrown_by(neighbor) }
    }
  }
  claim every i, one in @turns {
    every j, other in @turns {
      every neighbor: Neighbor {
        if i < j and one.number == other.number and one.trip.was_thrown_by(neighbor) {
          not other.trip.was_thrown_by(neighbor)
        }
      }
    }
  }

  // Nothing is thrown after the third homecoming.
  claim @turns.count(turn => turn.trip.ending is :returned(_) | :landed_home) <= 3

pub fn Game.new(take street: Street) -> Game {
  claim result.street == street and result.turns.is_empty()
  claim every zucchini in result.crop { zucchini.keeper is none and zucchini.known_to.is_empty() }

  crop = street.crop.map(heft => Zucchini { heft })
  Game { street, crop, turns: [] }
}

// The numbers of the zucchini that you still have.
pub fn Game.basket(self) -> List<Int> {
  claim every number: Int {
    result.has(number) == (0 <= number < @crop.size and @crop[number].keeper is none)
  }

  claim result.size + @crop.count(zucchini => zucchini.keeper is not none) == @street.crop.size

  var numbers = List<Int>()
  for number, zucchini in @crop {
    if zucchini.keeper is none { numbers.push(number) }
  }

  numbers
}

pub fn Game.throws(self) -> List<Throw> {
  claim result.size == @turns.size
  claim every i, turn in @turns {
    result[i].number == turn.number and result[i].aim == turn.trip.legs[0].aim
  }

  @turns.map(turn => Throw { number: turn.number, aim: turn.trip.your_aim() })
}

pub fn Game.has_kept_one(self, neighbor: Neighbor) -> Bool {
  claim result == any zucchini in @crop { zucchini.keeper == neighbor }

  @crop.any(zucchini => zucchini.keeper == neighbor)
}

// Whether this neighbor has an unfilled wish for this size.
pub spec fn Game.is_waiting(self, neighbor: Neighbor, heft: Heft) -> Bool {
  @street.wishes.has(Wish { neighbor, heft })
    and every zucchini in @crop { zucchini.keeper != neighbor }
}

// Those who have an unfilled wish for this size.
pub fn Game.wanting(self, heft: Heft) -> List<Neighbor> {
  claim every neighbor: Neighbor { result.has(neighbor) == @is_waiting(neighbor, heft) }

  Neighbor.all.filter(neighbor => {
    @street.wishes.has(Wish { neighbor, heft }) and not @has_kept_one(neighbor)
  })
}

pub fn Game.homecomings(self) -> Int {
  claim result == @turns.count(turn => turn.trip.ending is :returned(_) | :landed_home)

  @turns.count(turn => turn.trip.keeper() is none)
}

pub fn Game.standing(self) -> Standing {
  claim (result == :won) == every zucchini in @crop { zucchini.keeper is not none }
  claim (result == :lost) == (result != :won and @homecomings() >= 3)

  if @crop.all(zucchini => zucchini.keeper is not none) { return :won }
  if @homecomings() >= max_homecomings { :lost } else { :playing }
}

// What would become of this zucchini if you threw it now.
pub fn Game.foresee(self, number: Int, aim: Aim) -> Trip {
  require 0 <= number < @crop.size
  claim terminates
  claim result.heft == @crop[number].heft and result.legs.size > 0

  // The first throw is yours, from your own yard, as you aimed it.
  claim result.legs[0].thrower == :you and result.legs[0].from == @street.home()
  claim result.legs[0].aim == aim

  // Every throw stops where its flight on this very street does.
  claim every leg in result.legs {
    leg.to == flight.fly(@street, result.heft, leg.from, leg.aim).rest
  }

  // Each later throw is by the owner of the yard where it stopped, from that spot, in their way.
  claim every i in 1..result.legs.size {
    trip.is_passed_on(@street, result.heft, result.legs[i - 1], result.legs[i])
  }

  // Nobody throws it on who has had it before, or who is still waiting for one of its size.
  claim every neighbor: Neighbor {
    if result.was_thrown_by(neighbor) {
      not @crop[number].known_to.has(neighbor) and not @is_waiting(neighbor, result.heft)
    }
  }

  claim every i in 0..result.legs.size {
    every earlier in 0..i { result.legs[earlier].thrower != result.legs[i].thrower }
  }

  // The owner of the last yard ends the trip. They send it home only if they've had it before, and
  // keep it only if they haven't, and are waiting for one of its size.
  spec last_owner = @street.owner_at(result.legs[result.legs.size - 1].to)
  claim match result.ending {
    :landed_home => last_owner == :you
    :returned(neighbor) => last_owner == :neighbor(neighbor)
      and (@crop[number].known_to.has(neighbor) or result.was_thrown_by(neighbor))
    :kept(neighbor) => last_owner == :neighbor(neighbor)
      and @is_waiting(neighbor, result.heft)
      and not (@crop[number].known_to.has(neighbor) or result.was_thrown_by(neighbor))
  }

  zucchini = @crop[number]
  trip.follow(@street, zucchini.heft, aim, @wanting(zucchini.heft), zucchini.known_to)
}

// Returns false, and changes nothing, if the game is over or that one isn't in your basket.
pub fn Game.throw(edit self, number: Int, aim: Aim) -> Bool {
  claim terminates
  claim result == old (@standing() == :playing and @basket().has(number))
  claim if not result { identical(self, old self) }
  claim @street == old @street
  claim every other, zucchini in old @crop { other == number or @crop[other] == zucchini }

  spec journey = (old self).foresee(number, aim)
  claim if result { @turns == old @turns + [Turn { number, trip: journey }] }
  claim if result { @crop[number].keeper == journey.keeper() }

  // Whoever throws it on remembers it, and nobody forgets.
  claim if result {
    every neighbor: Neighbor {
      @crop[number].known_to.has(neighbor)
        == ((old @crop[number].known_to).has(neighbor) or journey.was_thrown_by(neighbor))
    }
  }

  if @standing() != :playing or not @basket().has(number) { return false }
  made = @foresee(number, aim)
  @crop[number].keeper = made.keeper()
  @crop[number].known_to.append(made.passers())
  @turns.push(Turn { number, trip: made })
  true
}

// The game as it would be after this throw.
pub fn Game.after(self, number: Int, aim: Aim) -> Game {
  var after = copy self
  _ = after.throw(number, aim)
  after
}
