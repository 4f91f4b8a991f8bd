// Your go at a street: the game so far, the zucchini in your hand, and the help that you've had.
import ./aiming
import ./game { Game, Throw }
import ./neighbors { Aim }
import ./stars { Star }
import ./street { Street }
import ./trip { Trip }

// A throw is settled in `game` the moment that it's made, and then played back.
pub type Attempt {
  pub readonly game: Game,
  pub readonly earlier: List<Game> = [],  // The game as it was before each of its throws.
  pub readonly chosen: Int = 0,  // The number of the zucchini that's in your hand, or on its trip.
  pub readonly is_playing_back: Bool = false,
  pub readonly wants_hint: Bool = false,
  pub readonly was_hinted: Bool = false,
  pub readonly was_undone: Bool = false,
  pub readonly is_just_picked_up: Bool = false,  // Nothing has happened since you came back to it.
}
  // Whenever you can throw, the one in your hand is in the basket.
  claim if @can_throw() { @game.basket().has(@chosen) }
  claim 0 <= @chosen < @game.crop.size or @game.crop.is_empty()

  // What's played back is the last throw.
  claim if @is_playing_back {
    @game.turns.size > 0 and @game.turns[@game.turns.size - 1].number == @chosen
  }

  // Each throw has an earlier game, in which it could be made.
  claim @earlier.size == @game.turns.size
  claim every i, before in @earlier {
    before.street == @game.street
      and before.turns == @game.turns[..i]
      and before.standing() == :playing
      and before.basket().has(@game.turns[i].number)
  }

  // Each game follows from the one before by its throw alone, so the throws are all that's saved.
  claim @game_after(0) == Game(@game.street)
  claim every i, before in @earlier {
    @game_after(i + 1) == before.after(@game.turns[i].number, @game.turns[i].trip.legs[0].aim)
  }

  // The trip that's played back moves no other zucchini.
  claim if @is_playing_back {
    every number, zucchini in @game.crop {
      number == @chosen or @earlier[@earlier.size - 1].crop[number] == zucchini
    }
  }

  // Only a throw, Undo or starting over changes the game, or what Undo would bring back.
  claim every method except [throw, undo, start_over] {
    @game == old @game and @earlier == old @earlier
  }

  // No hint is free, only a hint or Undo counts as help, and only starting over forgets either.
  claim if @wants_hint { @was_hinted }
  claim every method except [ask_for_hint, start_over] { @was_hinted == old @was_hinted }
  claim every method except [undo, start_over] { @was_undone == old @was_undone }

  // Once you've had a hint, nothing that you do earns its star on the next win.
  claim every method {
    if old (@was_hinted and @game.standing() != :won) { @was_hinted and not @stars().has(:unaided) }
  }

  // A win stands until you start over, so the stars that are shown are those that were saved.
  claim every method except [start_over] {
    if old @game.standing() == :won {
      @game == old @game and @was_hinted == old @was_hinted and @was_undone == old @was_undone
    }
  }

// The game as it was after this many of its throws.
spec fn Attempt.game_after(self, count: Int) -> Game {
  if count < @earlier.size { @earlier[count] } else { @game }
}

pub fn Attempt.new(take plan: Street) -> Attempt {
  claim result.game.street == plan and result.game.turns.is_empty()
  claim not result.is_playing_back and not result.was_hinted and not result.was_undone

  Attempt { game: Game(plan) }
}

// Carries on from these throws, by making them again. Returns none if the game refuses one.
pub fn pick_up(plan: Street, throws: [Throw], was_hinted: Bool, was_undone: Bool) -> Attempt? {
  // No throw is lost or made twice, and no help is forgotten.
  claim if result is some(found) {
    found.game.street == plan
      and found.game.throws() == throws
      and found.was_hinted == was_hinted
      and found.was_undone == was_undone
      and not found.is_playing_back
  }

  // Any attempt's throws give that very game, and all that Undo would have brought back.
  claim every left: Attempt {
    if left.game.street == plan and left.game.throws() == throws {
      result is some(found) and found.game == left.game and found.earlier == left.earlier
    }
  }

  var attempt = Attempt { game: Game(plan), was_hinted, was_undone }
  for done, throw in throws {
    invariant attempt.game.street == plan and attempt.game.throws() == throws[..done]
    invariant attempt.was_hinted == was_hinted and attempt.was_undone == was_undone
    invariant not attempt.is_playing_back
    invariant every left: Attempt {
      if left.game.street == plan and left.game.throws() == throws {
        attempt.game == left.game_after(done) and attempt.earlier == left.earlier[..done]
      }
    }

    attempt.choose(throw.number)
    if attempt.chosen != throw.number or not attempt.throw(throw.aim) { return none }
    attempt.finish_trip()
  }

  attempt.is_just_picked_up = true
  attempt
}

pub fn Attempt.can_throw(self) -> Bool {
  claim result == (not @is_playing_back and @game.standing() == :playing)

  not @is_playing_back and @game.standing() == :playing
}

// A win can't be undone. So as not to give one away, nor can any trip of the last zucchini, until
// it has come home.
pub fn Attempt.can_undo(self) -> Bool {
  spec is_last_on_its_trip = @is_playing_back
    and every number, zucchini in @game.crop { number == @chosen or zucchini.keeper is not none }
  claim result
    == (not @game.turns.is_empty() and @game.standing() != :won and not is_last_on_its_trip)

  prove if @basket().first() is some(number) {
    @basket().has(number) and @shown().basket().has(number) and @game.basket().has(number)
  }

  not @earlier.is_empty() and not @basket().is_empty()
}

// Until a trip has been played back, the page shows the game as it was before.
pub fn Attempt.shown(self) -> read Game {
  claim if @is_playing_back { result == @earlier[@earlier.size - 1] } else { result == @game }

  if @is_playing_back { @earlier[@earlier.size - 1] } else { @game }
}

pub fn Attempt.trip_under_way(self) -> read Trip? {
  claim (result is none) == not @is_playing_back
  claim if result is some(made) { made == @game.turns[@game.turns.size - 1].trip }

  if not @is_playing_back { return none }
  @game.turns[@game.turns.size - 1].trip
}

// What's in the basket, which leaves out one that's on its trip.
pub fn Attempt.basket(self) -> List<Int> {
  claim every number: Int {
    result.has(number)
      == (@shown().basket().has(number) and not (@is_playing_back and number == @chosen))
  }

  @shown().basket().filter(number => not @is_playing_back or number != @chosen)
}

pub fn Attempt.stars(self) -> List<Star> {
  claim result == stars.earned(@game, @was_hinted or @was_undone)

  stars.earned(@game, @was_hinted or @was_undone)
}

pub fn Attempt.choose(edit self, number: Int) {
  spec is_allowed = old (@can_throw() and @game.basket().has(number))
  claim identical(self, Attempt {
    ..old self,
    chosen: if is_allowed { number } else { old @chosen },
  })

  if @can_throw() and @game.basket().has(number) { @chosen = number }
}

pub fn Attempt.would_win(self, aim: Aim) -> Bool { @game.after(@chosen, aim).standing() == :won }

// Throws the one in your hand. Returns false, and changes nothing, if you can't throw just now.
pub fn Attempt.throw(edit self, aim: Aim) -> Bool {
  claim result == old @can_throw()
  claim if not result { identical(self, old self) }
  claim if result {
    @game == (old @game).after(old @chosen, aim) and @earlier == old @earlier + [old @game]
  }

  claim if result { @is_playing_back and not @wants_hint }

  before = copy @game
  if not @can_throw() or not @game.throw(@chosen, aim) { return false }
  @earlier.push(before)
  @is_playing_back = true
  @wants_hint = false
  @is_just_picked_up = false
  true
}

pub fn Attempt.finish_trip(edit self) {
  claim not @is_playing_back
  claim if @game.basket().has(old @chosen) { @chosen == old @chosen }

  basket = @game.basket()
  if not basket.has(@chosen) { @chosen = basket.first() else @chosen }
  @is_playing_back = false
}

// Takes back the last throw, puts that zucchini in your hand, and returns the aim that it had.
pub fn Attempt.undo(edit self) -> Aim? {
  claim (result is none) == not old @can_undo()
  claim if result is none { identical(self, old self) }
  claim if result is some(aim) {
    old @earlier == @earlier + [@game]
      and @chosen == (old @game).turns[@game.turns.size].number
      and aim == (old @game).turns[@game.turns.size].trip.legs[0].aim
  }

  claim if result is not none { @can_throw() and @was_undone and not @wants_hint }

  if not @can_undo() { return none }
  turn = @game.turns[@game.turns.size - 1]
  (number, aim) = (turn.number, turn.trip.your_aim())
  @game = @earlier.pop() else panic("each throw has an earlier game")
  @chosen = number
  @is_playing_back = false
  @wants_hint = false
  @was_undone = true
  @is_just_picked_up = false
  aim
}

pub fn Attempt.ask_for_hint(edit self) {
  claim if old @can_throw() { @wants_hint } else { identical(self, old self) }

  // The hint is for the one that you were holding, and you can still throw it.
  claim @chosen == old @chosen and @can_throw() == old @can_throw()

  if not @can_throw() { return }
  @was_hinted = true
  @wants_hint = true
  @is_just_picked_up = false
}

// Refills the basket. Only a win clears a hint, and then this returns the aim to go back to, since
// the one that you're left with may be the hint's.
pub fn Attempt.start_over(edit self) -> Aim? {
  spec had_won = old @game.standing() == :won
  claim @game.street == old @game.street and @game.turns.is_empty()
  claim not @is_playing_back and not @wants_hint and not @was_undone
  claim @was_hinted == (old @was_hinted and not had_won)
  claim if had_won { result == aiming.to_begin(@game.street) } else { result is none }

  is_won = @game.standing() == :won
  self = Attempt { game: Game(@game.street), was_hinted: @was_hinted and not is_won }
  if is_won { aiming.to_begin(@game.street) } else { none }
}

// Undo gives back exactly the game before the throw. Unless that was the last zucchini, its trip
// doesn't have to have been played back.
pub fn undo_reverses_a_throw(start: Attempt, aim: Aim, is_watched: Bool) -> Bool {
  claim result

  var attempt = copy start
  if not attempt.throw(aim) or attempt.game.standing() == :won { return true }
  if is_watched or attempt.basket().is_empty() { attempt.finish_trip() }
  attempt.undo() == aim
    and attempt.game == start.game
    and attempt.earlier == start.earlier
    and attempt.chosen == start.chosen
}

// While a throw is on its trip, Undo looks and acts just as it would for any other aim.
pub fn undo_gives_nothing_away(start: Attempt, aim: Aim, other_aim: Aim) -> Bool {
  claim result

  var one = copy start, other = copy start
  if not one.throw(aim) or not other.throw(other_aim) { return true }
  one.can_undo() == other.can_undo()
    and (one.undo() is none) == (other.undo() is none)
    and one.shown() == other.shown()
    and one.is_playing_back == other.is_playing_back
}
