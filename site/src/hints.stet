// Hints, and noticing that a street can no longer be won.
import ./routes { Survey }
import ./session
import ./trip { Trip }

// This many can be tried between two frames.
const angles_a_frame = 6

// If there's a route at all, one of this many comfortable lobs nearly always finds it.
const likely_angles = 6

// The last survey to be finished. One is only made once it's needed.
var survey: Survey? = none

live played = session.game.street
live is_surveyed = @survey?.plan == @played

pub live is_thinking =
  (session.wants_hint or routes.may_be_stuck(session.game)) and not @is_surveyed

task make_survey {
  run while @is_thinking
  restart on @played

  var under_way = Survey(@played)
  while not under_way.is_finished() {
    _ = await Window.next_frame()
    under_way.advance(angles_a_frame)
  }

  @survey = under_way
}

pub live is_stuck = @is_surveyed and @survey?.reach.is_stuck(session.game) == true

// A hint costs a star (hint_cost.stet), so a press that can't lead to one does nothing.
pub fn ask() {
  claim before session.ask_for_hint() { search_for_route returned true }

  if session.can_throw and search_for_route() { session.ask_for_hint() }
}

// Returns whether there's a route. This can't wait for `make_survey`, since a throw or a reload may
// come first. So unless the likely angles find one, it finishes the survey on the spot.
fn search_for_route() -> Bool {
  if routes.may_be_stuck(session.game) and not @is_surveyed {
    var hurried = Survey(@played)
    hurried.advance(likely_angles)
    if hurried.reach.can_win(session.game) { return true }
    hurried.finish()
    @survey = hurried
  }

  not @is_stuck
}

// The ways to deliver the zucchini in your hand, if you've asked for them.
pub live good_trips: List<Trip> = if session.wants_hint
    and @is_surveyed
    and @survey is some(survey) {
  survey.reach.good_trips(session.game, session.chosen)
} else {
  []
}

pub live is_on_target = @good_trips.any(good => good.first_stop() == session.your_flight.rest)

pub fn aim_for_me() {
  aim = @good_trips.first()?.your_aim() else return
  session.set_aim(aim.angle, aim.strength)
}
