// The streets beyond the handmade ones, each of which is grown from a seed.
import random { Rng }
import ./neighbors { Neighbor }
import ./routes { Reach }
import ./street { Heft, Owner, Owners, Prop, PropKind, Street, Wish }

// Wishes are chosen by what these few angles can reach, which is quick, and leaves room for error.
const sample_angles = [-45, -35, -25, -15, 15, 25, 35, 45]
const least_landings = 25

// Few layouts make a good puzzle, so these were picked by `find_seeds` in outskirts.tests.
const seeds: List<Int> = [
  1168, 3022, 3375, 5265, 6278, 6332, 7020, 7338, 7610, 9155, 9171, 10356, 11040, 12243, 12870,
  12951, 13310, 13463, 14007, 14863, 15345, 16503, 17535, 18941, 19415, 19435, 19603, 19703, 20151,
  22737, 23514, 24084, 24336, 24488, 24791, 24808, 24874, 25264, 25542, 26157, 26759, 26815, 28698,
  29925, 30415, 30630, 30707, 31067,
]

pub const count = seeds.size

const first_names: List<Text> = [
  "Compost", "Fritter", "Trellis", "Chutney", "Blossom", "Courgette", "Ratatouille", "Wheelbarrow",
  "Tendril", "Scarecrow", "Mulch", "Seedling", "Relish", "Trowel", "Gourd", "Allotment", "Pickle",
]

const last_names: List<Text> = [
  "Lane", "Road", "Row", "Close", "Drive", "Terrace", "Walk", "Court", "Rise", "Way", "Parade",
  "Loop",
]

// `relays` is the fewest neighbors who have to throw it on the way.
data Candidate { wish: Wish, relays: Int }

pub fn street_at(index: Int) -> Street {
  plan = random_layout(seeds[index])
  Street {
    ..plan,
    name: name_at(index),
    advice: "You're past the edge of town, and nobody has mapped this street.",
    wishes: hardest_wishes(plan).map(candidate => candidate.wish),
  }
}

pub fn name_at(index: Int) -> Text {
  "{first_names[index % first_names.size]} {last_names[index % last_names.size]}"
}

pub fn owners_at(index: Int) -> Owners { random_layout(seeds[index]).owners }

fn random_layout(seed: Int) -> Street {
  var rng = random.new(seed)
  var owners: List<Owner> = rng.sample(Neighbor.all, 4 + rng.below(2)).map(who => :neighbor(who))
  owners.insert(rng.below(owners.size + 1), :you)
  var plan = Street { owners, crop: Heft.all.list() }
  for yard, owner in owners {
    if owner != :you and rng.chance(0.45) { plan.props.push(random_prop(plan, yard, edit rng)) }
  }

  plan
}

fn random_prop(plan: Street, yard: Int, edit rng: Rng) -> Prop {
  kind = PropKind.all[rng.below(PropKind.all.size)]
  if kind == :tall_fence { return Prop { kind, x: max(yard, 1) * plan.yard_width() } }

  // This leaves a gap by the fence that even a giant can't be wedged in.
  leeway = plan.yard_width() / 2 - 80
  Prop { kind, x: plan.middle_of(yard) + (rng.below(3) - 1) * leeway }
}

// For each size, picks the neighbor who is the most throws away. No two wishes are for one size, so
// none can block another's route.
fn hardest_wishes(plan: Street) -> List<Candidate> {
  reach = Reach.of(plan, sample_angles)
  var chosen = List<Candidate>()
  for heft in Heft.all.reversed() {
    free = candidates(plan, reach, heft).filter(candidate => {
      chosen.all(other => other.wish.neighbor != candidate.wish.neighbor)
    })

    if free.max_by(candidate => candidate.relays) is some(best) { chosen.insert(0, copy best) }
  }

  chosen
}

// Whoever would throw a zucchini on could have kept it instead.
fn candidates(plan: Street, reach: Reach, heft: Heft) -> List<Candidate> {
  chains = reach.chains(plan, heft)

  // A wish is no puzzle if most throws over the fence would fill it.
  most_landings = chains.count(chain => not chain.is_empty()) * 3 / 5
  Neighbor.all.filter_map(neighbor => {
    places = chains.filter_map(chain => chain.find(neighbor))
    if not (least_landings <= places.size <= most_landings) { return none }
    Candidate { wish: Wish { neighbor, heft }, relays: try places.min() }
  })
}
