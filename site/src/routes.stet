// Searches for the throws that can still empty the basket. proofs/routes.stet has the arguments
// that let it skip most of them.
import ./flight
import ./game { Game, Zucchini }
import ./neighbors { Aim, Neighbor, least_strength, widest_angle, your_best_strength }
import ./street { Heft, Spot, Street }
import ./trip { Trip }

part proofs/routes

// Only where your throw stops matters to the rest of its trip. So a search needs just one aim for
// each spot that you can reach with each size.
pub data Reach { aims: Map<(Heft, Spot), Aim> = Map() }

// This is for claims. It's optional so that to a proof it's none if the call doesn't return.
fn stop_of(plan: Street, heft: Heft, aim: Aim) -> Spot? {
  flight.fly(plan, heft, plan.home(), aim).rest
}

// Each aim is one that you're able to throw, and stops on the spot that it's listed for.
spec fn Reach.is_true_of(self, plan: Street) -> Bool {
  every place, aim in @aims {
    aim.strength <= your_best_strength and stop_of(plan, place.0, aim) == place.1
  }
}

// No throw of yours at this angle stops on a spot that isn't listed.
spec fn Reach.covers(self, plan: Street, angle: Int) -> Bool {
  every heft in plan.crop { @covers_below(plan, heft, angle, your_best_strength + 1) }
}

spec fn Reach.covers_below(self, plan: Street, heft: Heft, angle: Int, strength: Int) -> Bool {
  every aim: Aim {
    if aim.angle == angle and aim.strength < strength {
      stop_of(plan, heft, aim) is some(spot) and @aims.has((heft, spot))
    }
  }
}

// Every angle that you can choose, beginning with the comfortable lobs.
pub const angles: List<Int> = List
  .filled_by(2 * widest_angle + 1, i => i - widest_angle)
  .sorted_by(angle => (angle.abs() - 30).abs())

// Tries every strength at one angle.
pub fn Reach.explore(edit self, plan: Street, angle: Int) {
  claim if (old self).is_true_of(plan) { @is_true_of(plan) }
  claim every place, _ in old @aims { @aims.has(place) }
  claim @covers(plan, angle)

  for done, heft in Heft.all {
    invariant every earlier in Heft.all[..done] {
      if plan.crop.has(earlier) { @covers_below(plan, earlier, angle, your_best_strength + 1) }
    }

    if not plan.crop.has(heft) { continue }
    for strength in least_strength..=your_best_strength {
      invariant @covers_below(plan, heft, angle, strength)
      invariant every earlier in Heft.all[..done] {
        if plan.crop.has(earlier) { @covers_below(plan, earlier, angle, your_best_strength + 1) }
      }

      aim = Aim { angle, strength }
      _ = @aims.get_or_insert((heft, flight.fly(plan, heft, plan.home(), aim).rest), aim)
    }
  }
}

pub fn Reach.of(plan: Street, tried: [Int]) -> Reach {
  claim result.is_true_of(plan)
  claim every angle in tried { result.covers(plan, angle) }

  var reach = Reach {}
  for done, angle in tried {
    invariant every earlier in tried[..done] { reach.covers(plan, earlier) }

    reach.explore(plan, angle)
  }

  reach
}

// A street's Reach at every angle. That takes a moment, so it's found a few angles at a time.
pub type Survey { pub readonly plan: Street, pub readonly reach: Reach = Reach {}, tried: Int = 0 }
  claim @reach.is_true_of(@plan)
  claim 0 <= @tried <= angles.size
  claim every i in 0..@tried { @reach.covers(@plan, angles[i]) }

pub fn Survey.new(take plan: Street) -> Survey { Survey { plan } }

pub fn Survey.is_finished(self) -> Bool { @tried == angles.size }

// Tries this many more of the angles, or as many as are left.
pub fn Survey.advance(edit self, count: Int) {
  for _ in 0..count {
    if @is_finished() { return }
    @reach.explore(@plan, angles[@tried])
    @tried += 1
  }
}

pub fn Survey.finish(edit self) { @advance(angles.size) }

// The trips on which someone would keep this zucchini.
pub fn Reach.deliveries(self, game: Game, number: Int) -> List<Trip> {
  var trips = List<Trip>()
  for (heft, _), aim in @aims {
    if heft != game.crop[number].heft { continue }
    tried = game.foresee(number, aim)
    if tried.keeper() is not none { trips.push(tried) }
  }

  trips
}

// The deliveries of this zucchini after which the street can still be won.
pub fn Reach.good_trips(self, game: Game, number: Int) -> List<Trip> {
  if @is_stuck(game) { [] } else { @harmless_deliveries(game, number) }
}

// The deliveries of this zucchini that still leave a way for the others of its size. Other sizes
// are unaffected, since they're wanted by other people.
fn Reach.harmless_deliveries(self, game: Game, number: Int) -> List<Trip> {
  heft = game.crop[number].heft
  has_twin = game.basket().any(other => other != number and game.crop[other].heft == heft)
  chains: List<Chain> = if has_twin { @distinct_chains(game.street, heft) } else { [] }
  var good = List<Trip>()
  for _, trips in @deliveries(game, number).group_by(delivery => delivery.ending) {
    var after = game
    if after.throw(number, trips[0].your_aim()) and can_place_all(after, heft, chains) {
      good.extend(trips)
    }
  }

  good
}

// The neighbors who would throw a zucchini on, in order, if nobody wanted it or knew it. Every real
// trip is the start of one of these, so the orders of five twins can be tried without a flight.
pub type Chain = List<Neighbor>

// There's one for each spot that you can hit with this size, so most come up many times.
pub fn Reach.chains(self, plan: Street, heft: Heft) -> List<Chain> {
  var chains = List<Chain>()
  for (size, _), aim in @aims {
    if size == heft { chains.push(trip.follow(plan, heft, aim, [], []).passers()) }
  }

  chains
}

fn Reach.distinct_chains(self, plan: Street, heft: Heft) -> List<Chain> {
  var distinct = List<Chain>()
  for chain in take @chains(plan, heft) { distinct.push_unique(chain) }
  distinct
}

fn can_place_all(game: Game, heft: Heft, chains: [Chain]) -> Bool {
  left = game.crop.filter(zucchini => zucchini.heft == heft and zucchini.keeper is none)
  can_place(left, game.wanting(heft), chains)
}

// A throw that comes home never opens a route, so only deliveries need to be tried.
fn can_place(left: [Zucchini], waiting: [Neighbor], chains: [Chain]) -> Bool {
  for i, zucchini in left {
    // One that's just like an earlier one would fare no better.
    if left[..i].has(zucchini) { continue }
    others = left[..i].list() + left[i + 1..].list()
    for keeper in Set.of(chains.filter_map(chain => keeper_on(chain, zucchini, waiting))) {
      if can_place(others, waiting.filter(other => other != keeper), chains) { return true }
    }
  }

  left.is_empty()
}

fn keeper_on(chain: [Neighbor], zucchini: Zucchini, waiting: [Neighbor]) -> Neighbor? {
  for neighbor in chain {
    if zucchini.known_to.has(neighbor) { return none }
    if waiting.has(neighbor) { return neighbor }
  }

  none
}

// Every street can be won at the start, and until something comes home, no delivery closes a route.
pub fn may_be_stuck(game: Game) -> Bool { game.homecomings() > 0 and game.standing() == :playing }

pub fn Reach.can_win(self, game: Game) -> Bool {
  Heft.all.all(heft => match game.basket().filter(number => game.crop[number].heft == heft) {
    [] => true
    [only] => not @deliveries(game, only).is_empty()
    else => can_place_all(game, heft, @distinct_chains(game.street, heft))
  })
}

pub fn Reach.is_stuck(self, game: Game) -> Bool { may_be_stuck(game) and not @can_win(game) }
