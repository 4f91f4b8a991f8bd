// Opening a street from its address. Anyone can write a made street's, so that has to be checked.
import browser
import router
import ./design { Design }
import ./half_played
import ./link { Refusal }
import ./progress
import ./session
import ./town { StreetNumber }
import ./trial { Playable, Trial }
import ./venue { Venue }

// This takes the street's place while a link is being checked, and if it's refused.
pub type Notice = checking | refused(Refusal)

pub var notice: Notice? = none

// The street that's on show, if one is.
pub live current: Venue? = if @notice is none { session.venue } else { none }

pub live current_made: Design? = if @current is some(:made(playable)) {
  playable.design
} else {
  none
}

// This one has been checked already, by the editor or for the bare address.
var just_checked: Playable? = none

// How often Back or Forward has led to this page. Each time, its street has to be opened again,
// even if the address names the same one, since the remembered game may have changed.
pub var returns = 0

task count_returns {
  window.on_popstate(_ => @returns += 1)

  // A browser may keep a page that you leave, vars and all, and show it again without loading it.
  window.on_pageshow(event => if event.persisted { @returns += 1 })
}

pub fn play(playable: Playable) {
  if @current_made == playable.design { return session.start_over() }
  @just_checked = playable
  router.push(link.address(playable.design))
}

pub fn open(take wanted: Venue) {
  @notice = none
  session.open(wanted)
}

fn show(take wanted: Notice) {
  @notice = wanted
  session.finish_trip()
}

pub fn open_link(take code: Text) {
  made = link.read(code) catch refusal { return show(:refused(refusal)) }
  playable = (await check(made)) else return show(:refused(:cannot_be_won))
  open(:made(playable))
}

// The bare address leads to the remembered street, or else to the first that's unfinished.
pub fn open_bare_address() {
  if await remembered_address() is some(address) { return router.replace(address) }
  router.replace(town.address(StreetNumber.of(progress.first_unfinished(1)) else 1))
}

// Returns none if it's no street that can be played, so that nobody is sent to a refusal.
fn remembered_address() -> Href? {
  match (try half_played.read()).street {
    :numbered(number) => town.address(try StreetNumber.of(number))
    :made(code) => {
      made = link.read(code) catch _ { return none }
      @just_checked = try await check(made)
      link.address(made)
    }
  }
}

// Returns none if the street can't be won.
fn check(take made: Design) -> Playable? {
  if @just_checked is some(known) and known.design == made { return known }
  var trial = Trial(made.layout)

  // One step wins most streets, and those open with no wait.
  trial.step()
  if not trial.is_over() { show(:checking) }
  while not trial.is_over() {
    _ = await Window.next_frame()
    trial.step()
  }

  trial.playable(made.name)
}
