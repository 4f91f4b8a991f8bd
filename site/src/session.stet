// The street that's being played, and what you're about to do on it.
import extra/undo as undoing
import ./aiming
import ./flight
import ./game { Game }
import ./neighbors { Neighbor }
import ./progress
import ./script { Beat, Cursor, Script }
import ./stars
import ./street { Heft, Street }
import ./town { StreetNumber }

// A throw is settled the moment that it's made, and then played back. Until that's over, the page
// shows the game as it was before.
pub data Playback { before: Game, script: Script }

pub var number: StreetNumber = 1
var settled = Game(town.street_at(1))
var history = undoing.History<Game>.new()
var was_aided = false
pub var wants_hint = false
pub var playback: Playback? = none
pub var cursor = Cursor {}
pub var aim = aiming.to_begin(town.street_at(1))

pub var peek_x = aiming.first_peek(town.street_at(1))

// The number of the zucchini that's in your hand, or on its trip.
pub var chosen = 0

pub live game: Game = @playback?.before else @settled
pub live can_throw = @playback is none and @settled.standing() == :playing
pub live can_undo = @history.can_undo() and @settled.standing() != :won
pub live stars_earned = stars.earned(@settled, @was_aided)
pub live chosen_heft: Heft = @settled.crop[@chosen].heft

pub live your_flight = flight.fly(@game.street, @chosen_heft, @game.street.home(), @aim)

// What's in the basket, which leaves out one that's on its trip.
pub live basket = @game.basket().filter(zucchini => @playback is none or zucchini != @chosen)

live beat_count = @cursor.index + 1

pub live beats_begun: List<Beat> = if @playback is some(playback) {
  playback.script.beats[..@beat_count].list()
} else {
  []
}

// Whether this neighbor would send the chosen zucchini home.
pub fn is_known_to(neighbor: Neighbor) -> Bool {
  zucchini = @game.crop[@chosen]
  zucchini.keeper is none and zucchini.known_to.has(neighbor)
}

pub fn set_aim(angle: Int, strength: Int) { @aim = aiming.within_limits(angle, strength) }

pub fn peek_at(x: Int) { @peek_x = x.clamp(0, street.width - 1) }

pub fn choose(zucchini: Int) {
  if @can_throw and @basket.has(zucchini) { @chosen = zucchini }
}

pub fn choose_next() {
  place = @basket.find(@chosen) else return
  choose(@basket[(place + 1) % @basket.size])
}

pub fn throw() {
  before = @settled
  if not @can_throw or not @settled.throw(@chosen, @aim) { return }
  made = @settled.turns[before.turns.size].trip
  if @settled.standing() == :won { progress.record(@number, @stars_earned.size) }
  @history.record(before)
  @wants_hint = false
  @cursor = Cursor {}
  @playback = Playback { before, script: script.of_trip(before.street, made) }
}

task play_back {
  run while @playback is not none

  var last_frame = await Window.next_frame()
  loop {
    now = await Window.next_frame()
    playing = @playback else return

    // A hidden tab gets no frames, so a long gap counts as a short one.
    seconds = min(now - last_frame, 100.0) / 1000.0
    last_frame = now
    if playing.script.advance(@cursor, seconds) is some(next) {
      @cursor = next
    } else {
      finish_trip()
    }
  }
}

pub fn finish_trip() {
  @playback = none
  if not @basket.has(@chosen) { @chosen = @basket.first() else @chosen }
}

// Takes back the last throw, and puts that zucchini in your hand, aimed as it was.
pub fn undo() {
  if not @can_undo { return }
  turn = @settled.turns[@settled.turns.size - 1]
  @chosen = turn.number
  @aim = turn.trip.legs[0].aim
  @history.undo(edit @settled)
  @playback = none
  @wants_hint = false
  @was_aided = true
}

pub fn ask_for_hint() {
  if not @can_throw { return }
  @wants_hint = true
  @was_aided = true
}

pub fn open(wanted: StreetNumber) {
  plan = town.street_at(wanted)
  @number = wanted
  @aim = aiming.to_begin(plan)
  @peek_x = aiming.first_peek(plan)
  begin(plan)
}

pub fn start_over() { begin(@settled.street) }

fn begin(take plan: Street) {
  @history.clear()
  @was_aided = false
  @wants_hint = false
  @settled = Game(plan)
  @playback = none
  @chosen = 0
}
