// Opening the street that the address names. Nothing else opens one, so the page goes to another
// by changing its address. Anyone can write a made street's link, so that has to be checked.
import browser
import router
import ./half_played
import ./link { Refusal }
import ./progress
import ./session
import ./town { StreetNumber }
import ./trial { Playable, Trial }
import ./venue { Venue }

// This takes the street's place while a link is being checked, and if it's refused.
pub type Notice = checking | refused(Refusal)

pub var notice: Notice? = none

// The street that's on show, if one is.
pub live current: Venue? = if @notice is none { session.venue } else { none }

// What the address asks for, and how often Back or Forward has led here. Each of those is a new
// visit, even to the same street, since the remembered game may have changed.
pub data Visit { street: Text?, made: Text?, returns: Int }

var returns = 0

pub live visit = Visit {
  street: router.query("street"),
  made: router.query("made").map(sent => link.without_punctuation(sent)),
  returns: @returns,
}

task count_returns {
  window.on_popstate(_ => @returns += 1)

  // A browser may keep a page that you leave, vars and all, and show it again without loading it.
  window.on_pageshow(event => if event.persisted { @returns += 1 })
}

// The last made street that `lead_to` was given. Its link opens without a second check.
var already_checked: Playable? = none

// The page calls this at each visit, and stops it if the next one comes first.
pub fn follow_address() {
  if StreetNumber.of(@visit.street?.to_int() else 0) is some(number) {
    return open(:numbered(number))
  }

  code = @visit.made else return await leave_bare_address()
  playable = (await admit(code)) catch refusal { return show(:refused(refusal)) }
  open(:made(playable))
}

fn open(take wanted: Venue) {
  @notice = none
  session.open(wanted)
}

fn show(take wanted: Notice) {
  @notice = wanted
  session.finish_trip()
}

// Reads a link's code and plays its street to a win, or fails with the Refusal. If that takes more
// than a moment, it puts up a notice, which stays until a street or a refusal replaces it.
fn admit(take code: Text) -> Playable {
  made = link.read(code)
  if @already_checked is some(known) and known.design == made { return known }
  var trial = Trial(made.layout)

  // One step wins most streets, and those open with no wait.
  trial.step()
  if not trial.is_over() { show(:checking) }
  while not trial.is_over() {
    _ = await Window.next_frame()
    trial.step()
  }

  trial.playable(made.name) else fail Refusal.cannot_be_won
}

// The bare address leads to the remembered street, or else to the first that's unfinished. A
// remembered one that can't be played is passed over, so that nobody is sent to a refusal.
fn leave_bare_address() {
  remembered: Venue? = match half_played.read()?.street {
    some(:numbered(number)) => StreetNumber.of(number).map(known => :numbered(known))
    some(:made(code)) => some(Venue.made(await admit(code))) catch _ { none }
    none => none
  }

  first_unfinished = StreetNumber.of(progress.first_unfinished(1)) else 1
  lead_to(remembered else :numbered(first_unfinished), is_redirect: true)
}

// Goes to a street that the editor has saved, or starts it over if it's the one that you're on.
pub fn play(playable: Playable) {
  if @current?.design() == playable.design {
    session.start_over()
  } else {
    lead_to(:made(playable))
  }
}

// Changes the address, which begins a visit. An address can't carry a made street's check, so
// that's left for `admit` to find.
fn lead_to(wanted: Venue, is_redirect: Bool = false) {
  if wanted is :made(playable) { @already_checked = playable }
  if is_redirect { router.replace(wanted.address()) } else { router.push(wanted.address()) }
}
