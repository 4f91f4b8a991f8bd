// The street that's being played, and what you're about to do on it.
import ./aiming
import ./attempt { Attempt }
import ./bookmark { Move, StreetId }
import ./design { Design }
import ./flight
import ./game { Game }
import ./half_played
import ./link { Refusal }
import ./neighbors { Neighbor }
import ./progress { StarCount }
import ./script { Beat, Cursor, Script }
import ./street { Heft, Street }
import ./town { StreetNumber }
import ./trial { Playable }

// While a link is being checked, or once it's refused, there's no street to play.
pub type Whereabouts = numbered(StreetNumber) | made(Playable) | checking | refused(Refusal)

pub var whereabouts: Whereabouts = :numbered(1)
var attempt = Attempt(town.street_at(1))

// This changes each time that you come to a street, even the same one again.
pub var visit_number = 0

// These change many times a second, so each has a var of its own.
pub var cursor = Cursor {}
pub var aim = aiming.to_begin(town.street_at(1))
pub var peek_x = aiming.first_peek(town.street_at(1))

pub live number: StreetNumber? = if @whereabouts is :numbered(number) { number } else { none }
pub live playable: Playable? = if @whereabouts is :made(playable) { playable } else { none }
pub live made: Design? = @playable?.design
pub live has_street = @whereabouts is :numbered(_) | :made(_)
pub live name: Text = @made?.name else @game.street.name

live street_id: StreetId? = match @whereabouts {
  :numbered(number) => :numbered(number)
  :made(playable) => :made(link.write(playable.design))
  :checking | :refused(_) => none
}

pub live game: Game = @attempt.shown()
pub live basket = @attempt.basket()
pub live chosen = @attempt.chosen
pub live chosen_heft: Heft = @game.crop[@chosen].heft
pub live can_throw = @attempt.can_throw()
pub live can_undo = @attempt.can_undo()
pub live wants_hint = @attempt.wants_hint
pub live is_just_picked_up = @attempt.is_just_picked_up
pub live stars_earned = @attempt.stars()

pub live playback: Script? =
  @attempt.trip_under_way().map(made => script.of_trip(@game.street, made))

pub live your_flight = flight.fly(@game.street, @chosen_heft, @game.street.home(), @aim)

live beat_count = @cursor.index + 1

pub live beats_begun: List<Beat> = if @playback is some(playback) {
  playback.beats[..@beat_count].list()
} else {
  []
}

// Whether this neighbor would send the chosen zucchini home.
pub fn is_known_to(neighbor: Neighbor) -> Bool {
  zucchini = @game.crop[@chosen]
  zucchini.keeper is none and zucchini.known_to.has(neighbor)
}

pub fn set_aim(angle: Int, strength: Int) { @aim = aiming.within_limits(angle, strength) }

pub fn peek_at(x: Int) { @peek_x = x.clamp(0, street.width - 1) }

pub fn choose(zucchini: Int) { @attempt.choose(zucchini) }

pub fn choose_next() {
  place = @basket.find(@chosen) else return
  choose(@basket[(place + 1) % @basket.size])
}

pub fn throw() {
  id = @street_id else return
  if not bookmark.throw(half_played.read(), id, edit @attempt, @aim) { return }
  @cursor = Cursor {}

  // A game that's won is forgotten first, so that it can't take up the room that its stars need.
  remember(:threw)
  if @attempt.game.standing() == :won { save_win(@whereabouts, @stars_earned.size) }
}

fn remember(move: Move) {
  if @street_id is some(id) { half_played.note(id, move, @attempt) }
}

// Only a win on one of the 60 goes among their stars.
pub fn save_win(won: Whereabouts, stars: StarCount) {
  match won {
    :numbered(number) => progress.record(number, stars)
    :made(playable) => progress.record_layout(playable.design.layout, stars)
    :checking | :refused(_) => {}
  }
}

task play_back {
  run while @playback is not none

  var last_frame = await Window.next_frame()
  loop {
    now = await Window.next_frame()
    playing = @playback else return

    // A hidden tab gets no frames, so a long gap counts as a short one.
    seconds = min(now - last_frame, 100.0) / 1000.0
    last_frame = now
    if playing.advance(@cursor, seconds) is some(next) { @cursor = next } else { finish_trip() }
  }
}

pub fn finish_trip() { @attempt.finish_trip() }

pub fn undo() {
  before = @attempt.game.throws()
  @aim = @attempt.undo() else return
  remember(:took_back(before))
}

pub fn ask_for_hint() {
  @attempt.ask_for_hint()
  if @wants_hint { remember(:asked_for_hint) }
}

pub fn go_to(take wanted: Whereabouts) {
  @whereabouts = wanted
  @visit_number += 1
  match wanted {
    :numbered(number) => open(town.street_at(number))
    :made(playable) => open(playable.street())
    :checking | :refused(_) => finish_trip()
  }
}

fn open(take plan: Street) {
  id = @street_id else panic("there's a street to open")
  @attempt = half_played.pick_up(id, plan) else Attempt(plan)
  @aim = @attempt.game.throws().last()?.aim else aiming.to_begin(plan)
  @peek_x = aiming.first_peek(plan)
}

pub fn start_over() {
  before = @attempt.game.throws()
  if @attempt.start_over() is some(opening) { @aim = opening }
  remember(:took_back(before))
}
