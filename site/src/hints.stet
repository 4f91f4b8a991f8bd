// Hints, and noticing that a street can no longer be won.
import ./routes { Reach }
import ./session
import ./street { Street }
import ./trip { Trip }

data Survey { plan: Street, reach: Reach }

const angles_a_frame = 6

// Every throw of yours on one street. It takes a moment, so it's only made once it's needed.
var survey: Survey? = none

live played = session.game.street
live is_surveyed = @survey?.plan == @played

pub live is_thinking =
  (session.wants_hint or routes.may_be_stuck(session.game)) and not @is_surveyed

task make_survey {
  run while @is_thinking
  restart on @played

  var reach = Reach {}
  for batch in routes.angles.chunks(angles_a_frame).list() {
    _ = await Window.next_frame()
    for angle in batch { reach.explore(@played, angle) }
  }

  @survey = Survey { plan: @played, reach }
}

pub live is_stuck = @is_surveyed and @survey?.reach.is_stuck(session.game) == true

pub fn ask() {
  claim before session.ask_for_hint() { has_route returned true }

  if session.can_throw and has_route() { session.ask_for_hint() }
}

// This can't wait for the survey, since a throw or a reload may come first, and a hint's cost has
// to be settled by then. The first few angles nearly always find a route, if there is one.
fn has_route() -> Bool {
  if routes.may_be_stuck(session.game) and not @is_surveyed {
    if Reach.of(@played, routes.angles[..angles_a_frame]).can_win(session.game) { return true }
    @survey = Survey { plan: @played, reach: Reach.of(@played, routes.angles) }
  }

  not @is_stuck
}

// The ways to deliver the zucchini in your hand, if you've asked for them.
pub live good_trips: List<Trip> = if session.wants_hint
    and @is_surveyed
    and @survey is some(survey) {
  survey.reach.good_trips(session.game, session.chosen)
} else {
  []
}

pub live is_on_target = @good_trips.any(good => good.legs[0].to == session.your_flight.rest)

pub fn aim_for_me() {
  good = @good_trips.first() else return
  session.set_aim(good.legs[0].aim.angle, good.legs[0].aim.strength)
}
