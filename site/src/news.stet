// The line under the street, which has advice, a hint or the story of the last trip.
import ./hints
import ./session
import ./words

pub view News() {
  <p class="news" role="status">
    if session.playback is not none {
      "There it goes…"
    } else if session.wants_hint {
      <Hint/>
    } else if session.game.turns.last() is some(turn) {
      if session.is_just_picked_up { "Picked up where you left off. " }
      {words.story(turn.trip)}
    } else {
      {session.game.street.advice}
    }
  </p>
}

view Hint() {
  if hints.is_thinking {
    "Thinking it over…"
  } else if hints.good_trips.is_empty() {
    "This one has to wait. Throw another one first."
  } else if hints.is_on_target {
    "That's the spot. Throw it!"
  } else {
    "Put your pin on the golden grass. "
    <button class="link" on.click={hints.aim_for_me()}>"Aim for me"</button>
  }
}
