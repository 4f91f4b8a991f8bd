// Every wish needs a neighbor's help, and one needs more than that.
fn is_good_seed(seed: Int) -> Bool {
  relays = hardest_wishes(random_layout(seed)).map(candidate => candidate.relays)
  relays.size == 3 and relays.all(needed => needed >= 1) and relays.sum() >= 4
}

// If the neighbors or the flights change, run this with `stet eval` to pick new seeds.
fn find_seeds(from: Int, to: Int) -> List<Int> {
  List.filled_by(to - from, i => from + i).filter(is_good_seed)
}

test "every seed makes a good puzzle" {
  set_time_limit(120s)
  expect seeds.all(is_good_seed)
}

expect find_seeds(seeds[0] - 2, seeds[0] + 1) == [seeds[0]]
