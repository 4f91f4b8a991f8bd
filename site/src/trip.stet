// A trip is one throw of yours, and all that the neighbors then do with the zucchini.
import ./flight
import ./neighbors { Aim, Neighbor }
import ./street { Heft, Owner, Spot, Street }

pub data Leg { thrower: Owner, aim: Aim, from: Spot, to: Spot }

pub type Ending = kept(Neighbor) | returned(Neighbor) | landed_home

pub data Trip { heft: Heft, legs: List<Leg>, ending: Ending }

// The first leg is always your own throw.
pub fn Trip.your_aim(self) -> Aim { @legs[0].aim }
pub fn Trip.first_stop(self) -> Spot { @legs[0].to }

pub fn Trip.keeper(self) -> Neighbor? {
  claim every neighbor: Neighbor { (result == neighbor) == (@ending == :kept(neighbor)) }

  if @ending is :kept(neighbor) { neighbor } else { none }
}

// The neighbors who threw it onward, in order.
pub fn Trip.passers(self) -> List<Neighbor> {
  @legs.filter_map(leg => if leg.thrower is :neighbor(neighbor) { neighbor } else { none })
}

pub fn Trip.was_thrown_by(self, neighbor: Neighbor) -> Bool {
  claim result == any leg in @legs { leg.thrower == :neighbor(neighbor) }

  @legs.any(leg => leg.thrower == :neighbor(neighbor))
}

// Follows your throw to its end. `wanted_by` has those with an unfilled wish for this size, and
// `known_to` has those who have had this very zucchini before.
pub fn follow(
  plan: Street,
  heft: Heft,
  aim: Aim,
  wanted_by: [Neighbor],
  known_to: [Neighbor],
) -> Trip {
  claim terminates
  claim result.heft == heft and result.legs.size > 0
  claim result.legs[0] == throw_from(plan, heft, :you, plan.home(), aim)

  // Each later throw is by the owner of the yard where it stopped, from that spot, in their way.
  claim every i in 1..result.legs.size {
    is_passed_on(plan, heft, result.legs[i - 1], result.legs[i])
  }

  // Nobody throws on one that they want, or one that they've had before.
  claim every leg in result.legs {
    if leg.thrower is :neighbor(passer) { not wanted_by.has(passer) and not known_to.has(passer) }
  }

  claim every i in 0..result.legs.size {
    every earlier in 0..i { result.legs[earlier].thrower != result.legs[i].thrower }
  }

  // The owner of the last yard ends the trip, and only for one of these reasons.
  spec last_owner = plan.owner_at(result.legs[result.legs.size - 1].to)
  claim match result.ending {
    :landed_home => last_owner == :you
    :returned(neighbor) => last_owner == :neighbor(neighbor)
      and (known_to.has(neighbor) or result.was_thrown_by(neighbor))
    :kept(neighbor) => last_owner == :neighbor(neighbor)
      and wanted_by.has(neighbor)
      and not (known_to.has(neighbor) or result.was_thrown_by(neighbor))
  }

  var legs: List<Leg> = [throw_from(plan, heft, :you, plan.home(), aim)]
  var strangers = Set.of(Neighbor.all.filter(neighbor => not known_to.has(neighbor)))
  loop {
    invariant every neighbor: Neighbor {
      strangers.has(neighbor)
        == not (known_to.has(neighbor) or legs.any(leg => leg.thrower == :neighbor(neighbor)))
    }

    decreases strangers.size

    spot = legs[legs.size - 1].to
    owner = plan.owner_at(spot)
    :neighbor(finder) = owner else return Trip { heft, legs, ending: :landed_home }
    if not strangers.has(finder) { return Trip { heft, legs, ending: :returned(finder) } }
    if wanted_by.has(finder) { return Trip { heft, legs, ending: :kept(finder) } }
    strangers.swap_remove(finder)
    legs.push(throw_from(plan, heft, owner, spot, finder.aim()))
  }
}

fn throw_from(plan: Street, heft: Heft, thrower: Owner, from: Spot, aim: Aim) -> Leg {
  Leg { thrower, aim, from, to: flight.fly(plan, heft, from, aim).rest }
}

pub spec fn is_passed_on(plan: Street, heft: Heft, before: Leg, leg: Leg) -> Bool {
  :neighbor(passer) = leg.thrower else return false
  plan.owner_at(before.to) == leg.thrower
    and leg.from == before.to
    and leg.aim == Aim { angle: passer.angle, strength: passer.strength }
    and leg.to == flight.fly(plan, heft, leg.from, leg.aim).rest
}
