// Searches for the throws that can still empty the basket. proofs/routes.stet has the arguments
// that let it skip most of them.
import ./flight
import ./game { Game }
import ./neighbors { Aim, Neighbor, least_strength, widest_angle, your_best_strength }
import ./street { Heft, Spot, Street }
import ./trip { Trip }

part proofs/routes

// Only where your throw stops matters to the rest of its trip. So a search needs just one aim for
// each spot that you can reach with each size.
pub data Reach { aims: Map<(Heft, Spot), Aim> = Map() }

// Every angle that you can choose, beginning with the comfortable lobs.
pub const angles: List<Int> = List
  .filled_by(2 * widest_angle + 1, i => i - widest_angle)
  .sorted_by(angle => (angle.abs() - 30).abs())

// Tries every strength at one angle. A page calls this a little at a time, between frames.
pub fn Reach.explore(edit self, plan: Street, angle: Int) {
  for heft in Heft.all {
    if not plan.crop.has(heft) { continue }
    for strength in least_strength..=your_best_strength {
      aim = Aim { angle, strength }
      _ = @aims.get_or_insert((heft, flight.fly(plan, heft, plan.home(), aim).rest), aim)
    }
  }
}

pub fn Reach.of(plan: Street, tried: [Int]) -> Reach {
  var reach = Reach {}
  for angle in tried { reach.explore(plan, angle) }
  reach
}

// The trips on which someone would keep this zucchini.
pub fn Reach.deliveries(self, game: Game, number: Int) -> List<Trip> {
  var trips = List<Trip>()
  for (heft, _), aim in @aims {
    if heft != game.crop[number].heft { continue }
    tried = game.foresee(number, aim)
    if tried.keeper() is not none { trips.push(tried) }
  }

  trips
}

// The deliveries of this zucchini that still leave a way for the others of its size. Other sizes
// are unaffected, since they're wanted by other people.
pub fn Reach.good_trips(self, game: Game, number: Int) -> List<Trip> {
  var good = List<Trip>()
  for _, trips in @deliveries(game, number).group_by(delivery => delivery.ending) {
    var after = game
    if after.throw(number, trips[0].legs[0].aim) and @can_place_all(after, trips[0].heft) {
      good.extend(trips)
    }
  }

  good
}

// A throw that comes home never opens a route, so only deliveries need to be tried.
fn Reach.can_place_all(self, game: Game, heft: Heft) -> Bool {
  left = game.basket().filter(number => game.crop[number].heft == heft)
  left.is_empty() or left.any(number => not @good_trips(game, number).is_empty())
}

// Every street can be won at the start, and until something comes home, no delivery closes a route.
pub fn may_be_stuck(game: Game) -> Bool { game.homecomings() > 0 and game.standing() == :playing }

pub fn Reach.can_win(self, game: Game) -> Bool { Heft.all.all(heft => @can_place_all(game, heft)) }
