// What a hint costs, which is the third star of the next win. The rule has three parts.
//
// - A press of Hint only counts if a route is left (hints.ask).
// - It marks this tab's Attempt, and the remembered game too if that's of this street. A game is
//   saved and picked up with its mark, and attempt.stet and bookmark.stet claim how long one lasts.
// - A win loses the star if either is marked. That's settled here, and every throw comes this way.
import ./attempt { Attempt }
import ./bookmark { Bookmark, StreetId }
import ./neighbors { Aim }

// Makes a throw on this street, if you can. If it wins, a hint in the remembered game counts just
// as if you had asked for it here.
pub fn throw_and_settle(
  saved: Bookmark?,
  street: StreetId,
  edit attempt: Attempt,
  aim: Aim,
) -> Bool {
  spec was_aided = old (attempt.was_hinted or attempt.was_undone)
  spec has_saved_hint = saved is some(mark) and mark.street == street and mark.was_hinted
  claim result == old attempt.can_throw()
  claim if result {
    attempt.game == (old attempt.game).after(old attempt.chosen, aim)
  }

  // A hint on the remembered street costs the third star in whichever tab wins, and no other does.
  claim if result and attempt.game.standing() == :won {
    attempt.stars().has(:unaided) == (not was_aided and not has_saved_hint)
  }

  // It's only settled at the win, since the street may be forgotten before then.
  claim if attempt.game.standing() != :won { attempt.was_hinted == old attempt.was_hinted }
  claim not result or not attempt.wants_hint

  if bookmark.has_hint(saved, street) and attempt.would_win(aim) { attempt.ask_for_hint() }
  attempt.throw(aim)
}
