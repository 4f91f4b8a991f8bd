// What's remembered of a half-played street, and the rules for replacing and forgetting it.
import json { Json }
import ./attempt { Attempt }
import ./game { Throw }
import ./neighbors { your_best_strength }
import ./street { Street }

// A made street goes by its link's code.
pub type StreetId = numbered(Int) | made(Text)
pub StreetId is Json

// `throws` has those that stand.
pub data Bookmark { street: StreetId, throws: List<Throw>, was_hinted: Bool, was_undone: Bool }
pub Bookmark is Json { is_saved = true }

// Undo and Start over both take back throws. `before` has those that stood until then.
pub type Move = threw | took_back(before: List<Throw>) | asked_for_hint

fn is_half_played(attempt: Attempt) -> Bool {
  not attempt.game.turns.is_empty() and attempt.game.standing() != :won
}

// What to remember once a move on this street has led to `now`. `saved` may be another tab's.
pub fn after(saved: Bookmark?, street: StreetId, move: Move, now: Attempt) -> Bookmark? {
  here = if saved?.street == street { saved } else { none }
  match move {
    :threw => {}
    :took_back(before) => if here?.throws != before { return saved }
    :asked_for_hint => return Bookmark { ..(here else return saved), was_hinted: true }
  }

  if not is_half_played(now) { return none }
  Bookmark {
    street,
    throws: now.game.throws(),
    // A tab that has had a hint here would come back to this game too.
    was_hinted: now.was_hinted or here?.was_hinted == true,
    was_undone: now.was_undone,
  }
}

// Returns none unless you could have left this street half played by these throws.
pub fn Bookmark.pick_up(self, plan: Street) -> Attempt? {
  if @throws.any(throw => throw.aim.strength > your_best_strength) { return none }
  found = try attempt.pick_up(plan, @throws, @was_hinted, @was_undone)
  if is_half_played(found) { found } else { none }
}
