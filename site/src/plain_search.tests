// Compares the hints and "No route left" with a plain search of every throw, misses included. It's
// written from README.md, and shares only the flights and the street's plan with the game.
import ./design
import ./flight
import ./game { Game }
import ./neighbors { Aim, Neighbor }
import ./routes { Reach }
import ./samples
import ./street { Heft, Owner, Spot, Street, Wish }
import ./town { StreetNumber, street_count }
import ./trial { Trial }

// The yards that a zucchini would stop in if nobody kept it, until it's back with someone.
type Chain = List<Owner>

// The throws of one size that all go through the same yards.
data Way { heft: Heft, chain: Chain, aims: List<Aim> }

fn chain_of(plan: Street, heft: Heft, yours: Aim) -> Chain {
  var spot = flight.fly(plan, heft, plan.home(), yours).rest
  var chain = List<Owner>()
  loop {
    owner = plan.owner_at(spot)
    is_back = chain.has(owner)
    chain.push(owner)
    :neighbor(finder) = owner else return chain
    if is_back { return chain }
    spot = flight.fly(plan, heft, spot, Aim { angle: finder.angle, strength: finder.strength }).rest
  }
}

fn every_way(plan: Street) -> List<Way> {
  var aims = Map<(Heft, Chain), List<Aim>>()
  for heft in Set.of(plan.crop) {
    for angle in -75..=75 {
      for strength in 25..=60 {
        aim = Aim { angle, strength }
        aims.get_or_insert((heft, chain_of(plan, heft, aim)), []).push(aim)
      }
    }
  }

  aims.map((kind, alike) => Way { heft: kind.0, chain: kind.1, aims: alike })
}

// `seen` says, for each zucchini, whether each of the neighbors has thrown it.
data Position { keepers: List<Neighbor?>, seen: List<List<Bool>>, homecomings: Int = 0 }

data Move { number: Int, way: Int, next: Position }

// `winnable` has the answers so far.
data Search { plan: Street, ways: List<Way>, winnable: Map<Position, Bool> = Map() }

fn Search.new(take plan: Street) -> Search { Search { ways: every_way(plan), plan } }

fn Search.start(self) -> Position {
  Position {
    keepers: List.filled(@plan.crop.size, none),
    seen: List.filled(@plan.crop.size, List.filled(Neighbor.all.size, false)),
  }
}

fn Search.play(self, from: Position, number: Int, chain: [Owner]) -> Position {
  var next = copy from
  for owner in chain {
    :neighbor(finder) = owner else break
    if next.seen[number][Int(finder)] { break }
    wish = Wish { neighbor: finder, heft: @plan.crop[number] }
    if @plan.wishes.has(wish) and not next.keepers.has(finder) {
      next.keepers[number] = finder
      return next
    }

    next.seen[number][Int(finder)] = true
  }

  next.homecomings += 1
  next
}

fn Search.moves(self, from: Position) -> List<Move> {
  var moves = List<Move>()
  if from.homecomings == 3 { return moves }
  for number, keeper in from.keepers {
    for way, found in @ways {
      if keeper is none and found.heft == @plan.crop[number] {
        moves.push(Move { number, way, next: @play(from, number, found.chain) })
      }
    }
  }

  moves
}

fn Search.can_win(edit self, from: Position) -> Bool {
  if from.keepers.all(keeper => keeper is not none) { return true }
  if @winnable.get(from) is some(known) { return known }
  var is_winnable = false
  for move in @moves(from) { is_winnable = is_winnable or @can_win(move.next) }
  @winnable[from] = is_winnable
  is_winnable
}

// The game, "No route left" and the hints all agree with the plain search here. `tried` is how many
// of each way's aims `reach` was made from.
fn Search.expect_agreement(edit self, position: Position, game: Game, reach: Reach, tried: Int) {
  expect game.crop.map(zucchini => zucchini.keeper) == position.keepers
  expect game.homecomings() == position.homecomings
  if game.standing() != :playing { return }

  is_winnable = @can_win(position)
  expect reach.can_win(game) == is_winnable
  expect reach.is_stuck(game) == not is_winnable

  // A hint has just the spots from which it's kept, and after which the street can still be won.
  var good = Set<(Int, Spot)>(), hinted = Set<(Int, Spot)>()
  for move in @moves(position) {
    if move.next.keepers[move.number] is none or not @can_win(move.next) { continue }
    for aim in @ways[move.way].aims.first_items(tried) {
      good.add((move.number, stop_of(@plan, @ways[move.way].heft, aim)))
    }
  }

  for number in game.basket() {
    for found in reach.good_trips(game, number) { hinted.add((number, found.legs[0].to)) }
  }

  expect hinted == good
  expect (good.size > 0) == is_winnable
}

fn stop_of(plan: Street, heft: Heft, aim: Aim) -> Spot {
  flight.fly(plan, heft, plan.home(), aim).rest
}

// To be quick enough, the hints get just one aim for each way here.
fn expect_agreement_everywhere(take plan: Street) {
  var search = Search(plan)
  reach = Reach {
    aims: Map.of(search.ways, way => {
      ((way.heft, stop_of(search.plan, way.heft, way.aims[0])), way.aims[0])
    }),
  }

  var waiting: List<(Position, Game)> = [(search.start(), Game(search.plan))]
  var found = Set.of([search.start()])
  while waiting.pop() is some((position, game)) {
    search.expect_agreement(position, game, reach, 1)
    for move in search.moves(position) {
      if found.has(move.next) { continue }
      found.add(move.next)
      waiting.push((move.next, game.after(move.number, search.ways[move.way].aims[0])))
    }
  }
}

test "the hints agree with a plain search in every position of every street" {
  set_time_limit(300s)
  expect_agreement_everywhere(town.street_at(each(1..=street_count)))
}

// None of the 60 has a position in which one twin has to wait for the other, but this one does.
test "the hints agree with a plain search where the order of two twins matters" {
  set_time_limit(120s)
  wishes = [Wish { neighbor: :priya, heft: :medium }, Wish { neighbor: :walt, heft: :medium }]
  expect_agreement_everywhere(Street { ..town.street_at(10), wishes, crop: [:medium, :medium] })
}

test "given every throw of yours, the hints agree with a plain search all through a game" (
  street_number: StreetNumber,
  picks: [u16; 6],
) {
  set_time_limit(300s)
  expect_agreement_through_game(town.street_at(street_number), picks)
}

fn expect_agreement_through_game(take plan: Street, picks: [u16]) {
  var search = Search(plan)
  reach = Reach.of(search.plan, routes.angles)
  var position = search.start(), game = Game(search.plan)
  for pick in picks {
    search.expect_agreement(position, game, reach, Int.max_value())
    moves = search.moves(position)
    if moves.is_empty() { break }
    move = moves[Int(pick) % moves.size]
    aims = search.ways[move.way].aims
    expect game.throw(move.number, aims[Int(pick) % aims.size])
    position = move.next
  }
}

// Everyone who keeps one in some game, whatever is thrown and in whatever order.
fn Search.keepers(self) -> Set<Neighbor> {
  var waiting: List<Position> = [@start()], found = Set.of([@start()]), keepers = Set<Neighbor>()
  while waiting.pop() is some(position) {
    for move in @moves(position) {
      if move.next.keepers[move.number] is some(keeper) { keepers.add(keeper) }
      if found.has(move.next) { continue }
      found.add(move.next)
      waiting.push(move.next)
    }
  }

  keepers
}

test "a made street's trial agrees with a plain search on a win, and on the wishes that can't be filled" {
  set_time_limit(300s)
  layout = samples.random_layout(each(0..40))
  var trial = Trial(layout), search = Search(design.street_of(layout))
  while not trial.is_over() { trial.step() }
  keepers = search.keepers()
  expect trial.unfilled() == search.plan.wishes.filter(wish => not keepers.has(wish.neighbor))
  expect trial.is_won() == search.can_win(search.start())
  expect trial.is_won() == trial.unfilled().is_empty()
}

test "the hints agree with a plain search all through a game of five giants" (picks: [u16; 6]) {
  set_time_limit(300s)
  expect_agreement_through_game(design.street_of(samples.giant_row.layout), picks)
}
