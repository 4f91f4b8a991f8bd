// Opening a made street from its address. Anyone can write one, so it has to be checked.
import router
import ./link { Refusal }
import ./session
import ./trial { Playable, Trial }
import ./words

// The editor has checked this one already.
var just_made: Playable? = none

pub fn play(playable: Playable) {
  if session.made == playable.design { return session.start_over() }
  @just_made = playable
  router.push(link.address(playable.design))
}

pub fn open_link(take code: Text) {
  made = link.read(code) catch refusal { return session.go_to(:refused(refusal)) }
  if @just_made is some(known) and known.design == made { return session.go_to(:made(known)) }
  var trial = Trial(made.layout)

  // One step wins most streets, and those open with no wait.
  trial.step()
  if not trial.is_over() { session.go_to(:checking) }
  while not trial.is_over() {
    _ = await Window.next_frame()
    trial.step()
  }

  playable = trial.playable(made.name) else return session.go_to(:refused(:cannot_be_won))
  session.go_to(:made(playable))
}

// This stands in for the street while its link is checked, and if it's refused.
pub view LinkNotice(on.list) {
  <section class="link-notice">
    if session.whereabouts is :refused(refusal) {
      (heading, detail) = explain(refusal)
      <div role="alert"><h2>{heading}</h2><p>{detail}</p></div>
      <button class="primary" on.click={on.list()}>"Pick a street"</button>
    } else {
      <p role="status">"Checking that this street can be won…"</p>
    }
  </section>
}

fn explain(refusal: Refusal) -> (Text, Text) {
  match refusal {
    :cut_short => ("This link is cut short", "Its end is missing, so ask for the whole of it.")
    :garbled => ("This link breaks the limits", "Part of it is nothing that a street can have.")
    :breaks_limit(fault) => ("This link breaks the limits", words.limit(fault))
    :cannot_be_won => ("This street can't be won", "No order of throws fills all of its wishes.")
  }
}
