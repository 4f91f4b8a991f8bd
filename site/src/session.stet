// The street that's being played, and what you're about to do on it.
import ./aiming
import ./attempt { Attempt }
import ./bookmark { Move }
import ./flight
import ./game { Game }
import ./half_played
import ./hint_cost
import ./neighbors { Neighbor }
import ./progress { StarCount }
import ./script { Beat, Cursor, Script }
import ./street { Heft }
import ./town
import ./venue { Venue }

// There's always a street here. It's the last that was opened, even while arrival.stet has a notice
// on show in its place.
pub var venue: Venue = :numbered(1)
var attempt = Attempt(town.street_at(1))

// These change many times a second, so each has a var of its own.
pub var cursor = Cursor {}
pub var aim = aiming.to_begin(town.street_at(1))
pub var peek_x = aiming.first_peek(town.street_at(1))

pub live name: Text = @venue.design()?.name else @game.street.name
pub live game: Game = @attempt.shown()
pub live basket = @attempt.basket()
pub live chosen = @attempt.chosen
pub live chosen_heft: Heft = @game.crop[@chosen].heft
pub live can_throw = @attempt.can_throw()
pub live can_undo = @attempt.can_undo()
pub live wants_hint = @attempt.wants_hint
pub live is_just_picked_up = @attempt.is_just_picked_up
pub live stars_earned = @attempt.stars()

pub live playback: Script? =
  @attempt.trip_under_way().map(made => script.of_trip(@game.street, made))

pub live your_flight = flight.fly(@game.street, @chosen_heft, @game.street.home(), @aim)

live beat_count = @cursor.index + 1

pub live beats_begun: List<Beat> = if @playback is some(playback) {
  playback.beats[..@beat_count].list()
} else {
  []
}

// Whether this neighbor would send the chosen zucchini home.
pub fn is_known_to(neighbor: Neighbor) -> Bool {
  zucchini = @game.crop[@chosen]
  zucchini.keeper is none and zucchini.known_to.has(neighbor)
}

pub fn set_aim(angle: Int, strength: Int) { @aim = aiming.within_limits(angle, strength) }

pub fn peek_at(x: Int) { @peek_x = x.clamp(0, street.width - 1) }

pub fn choose(zucchini: Int) { @attempt.choose(zucchini) }

pub fn choose_next() {
  place = @basket.find(@chosen) else return
  choose(@basket[(place + 1) % @basket.size])
}

pub fn throw() {
  if not hint_cost.throw_and_settle(half_played.read(), @venue.id(), edit @attempt, @aim) { return }
  @cursor = Cursor {}

  // A game that's won is forgotten first, so that it can't take up the room that its stars need.
  remember(:threw)
  if @attempt.game.standing() == :won { save_win(@venue, @stars_earned.size) }
}

fn remember(move: Move) { half_played.note(@venue.id(), move, @attempt) }

// Only a win on one of the 60 goes among their stars.
pub fn save_win(won: Venue, stars: StarCount) {
  match won {
    :numbered(number) => progress.record(number, stars)
    :made(playable) => progress.record_layout(playable.design.layout, stars)
  }
}

task play_back {
  run while @playback is not none

  var last_frame = await Window.next_frame()
  loop {
    now = await Window.next_frame()
    playing = @playback else return

    // A hidden tab gets no frames, so a long gap counts as a short one.
    seconds = min(now - last_frame, 100.0) / 1000.0
    last_frame = now
    if playing.advance(@cursor, seconds) is some(next) { @cursor = next } else { finish_trip() }
  }
}

pub fn finish_trip() { @attempt.finish_trip() }

pub fn undo() {
  before = @attempt.game.throws()
  @aim = @attempt.undo() else return
  remember(:took_back(before))
}

pub fn ask_for_hint() {
  @attempt.ask_for_hint()
  if @wants_hint { remember(:asked_for_hint) }
}

// Picks the street up if it's the remembered one, and otherwise opens it afresh.
pub fn open(take wanted: Venue) {
  plan = wanted.plan()
  @venue = wanted
  @attempt = half_played.pick_up(@venue.id(), plan) else Attempt(plan)
  @aim = @attempt.game.throws().last()?.aim else aiming.to_begin(plan)
  @peek_x = aiming.first_peek(plan)
}

pub fn start_over() {
  before = @attempt.game.throws()
  if @attempt.start_over() is some(opening) { @aim = opening }
  remember(:took_back(before))
}
