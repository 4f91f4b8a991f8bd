// What's remembered of a half-played street, and the rules for replacing and forgetting it.
import json { Json }
import ./attempt { Attempt }
import ./game { Throw }
import ./neighbors { your_best_strength }
import ./street { Street }

// The saved form of a Venue, in which a made street goes by its link's code. One that's read from
// storage may name no street that can be played.
pub type StreetId = numbered(Int) | made(Text)
pub StreetId is Json

// `throws` has those that stand.
pub data Bookmark { street: StreetId, throws: List<Throw>, was_hinted: Bool, was_undone: Bool }
pub Bookmark is Json { is_saved = true }

// Undo and Start over both take back throws. `before` has those that stood until then.
pub type Move = threw | took_back(before: List<Throw>) | asked_for_hint

fn is_half_played(attempt: Attempt) -> Bool {
  not attempt.game.turns.is_empty() and attempt.game.standing() != :won
}

// Whether the remembered game is of this street, and has had a hint in any tab.
pub fn has_hint(saved: Bookmark?, street: StreetId) -> Bool {
  saved?.street == street and saved?.was_hinted == true
}

// What to remember once a move on this street has led to `now`. `saved` may be another tab's.
pub fn after(saved: Bookmark?, street: StreetId, move: Move, now: Attempt) -> Bookmark? {
  spec is_here = saved is some(mark) and mark.street == street
  spec is_this_game =
    move == :threw or (is_here and move is :took_back(before) and saved?.throws == before)

  // After a throw, or taking some back from the remembered game, this game is remembered just if
  // it's half played, with all of its throws and its help.
  claim if is_this_game {
    (result is none) == (now.game.turns.is_empty() or now.game.standing() == :won)
  }

  claim if is_this_game and result is some(mark) {
    mark.street == street
      and mark.throws == now.game.throws()
      and mark.was_undone == now.was_undone
      and mark.was_hinted == (now.was_hinted or (is_here and saved?.was_hinted == true))
  }

  // Nothing else loses a remembered throw, or brings back a game that was forgotten.
  claim if not is_this_game {
    result?.street == saved?.street
      and result?.throws == saved?.throws
      and result?.was_undone == saved?.was_undone
  }

  claim if not is_here and move != :threw { result == saved }

  // A hint counts for as long as its street is remembered.
  claim if is_here and (move == :asked_for_hint or saved?.was_hinted == true) {
    result?.was_hinted != false
  }

  here = if saved?.street == street { saved } else { none }
  match move {
    :threw => {}
    :took_back(before) => if here?.throws != before { return saved }
    :asked_for_hint => return Bookmark { ..(here else return saved), was_hinted: true }
  }

  if not is_half_played(now) { return none }
  Bookmark {
    street,
    throws: now.game.throws(),
    // A tab that has had a hint here would come back to this game too.
    was_hinted: now.was_hinted or has_hint(saved, street),
    was_undone: now.was_undone,
  }
}

// Returns none unless you could have left this street half played by these throws.
pub fn Bookmark.pick_up(self, plan: Street) -> Attempt? {
  claim if result is some(found) {
    found.game.street == plan
      and found.game.throws() == @throws
      and found.was_hinted == @was_hinted
      and found.was_undone == @was_undone
      and not found.game.turns.is_empty()
      and found.game.standing() != :won
  }

  if @throws.any(throw => throw.aim.strength > your_best_strength) { return none }
  found = try attempt.pick_up(plan, @throws, @was_hinted, @was_undone)
  if is_half_played(found) { found } else { none }
}

// Leave after any throw that doesn't win, and what's saved gives you back exactly that game. The
// sliders can't make a throw that's harder than your best.
pub fn comes_back_the_same(saved: Bookmark?, street: StreetId, left: Attempt) -> Bool {
  require not left.game.turns.is_empty() and left.game.standing() != :won
  require left.game.throws().all(throw => throw.aim.strength <= your_best_strength)
  claim result

  mark = after(saved, street, :threw, left) else return false
  read_back = json.try_decode<Bookmark>(json.encode(mark)) else return false
  found = read_back.pick_up(left.game.street) else return false
  found.game == left.game
    and found.earlier == left.earlier
    and found.was_undone == left.was_undone
    and (found.was_hinted or not left.was_hinted)
}
