// Hints, and noticing that a street can no longer be won.
import ./routes { Reach }
import ./session
import ./street { Street }
import ./trip { Trip }

data Survey { plan: Street, reach: Reach }

// Every throw of yours on one street. It takes a moment, so it's only made once it's needed.
var survey: Survey? = none

live played = session.game.street
live is_surveyed = @survey?.plan == @played

pub live is_thinking =
  (session.wants_hint or routes.may_be_stuck(session.game)) and not @is_surveyed

task make_survey {
  run while @is_thinking
  restart on @played

  var reach = Reach {}
  for batch in routes.angles.chunks(6).list() {
    _ = await Window.next_frame()
    for angle in batch { reach.explore(@played, angle) }
  }

  @survey = Survey { plan: @played, reach }
}

pub live is_stuck = @is_surveyed and @survey?.reach.is_stuck(session.game) == true

// The ways to deliver the zucchini in your hand, if you've asked for them.
pub live good_trips: List<Trip> = if session.wants_hint
    and @is_surveyed
    and @survey is some(survey) {
  survey.reach.good_trips(session.game, session.chosen)
} else {
  []
}

pub live is_on_target = @good_trips.any(good => good.legs[0].to == session.your_flight.rest)

pub fn aim_for_me() {
  good = @good_trips.first() else return
  session.set_aim(good.legs[0].aim.angle, good.legs[0].aim.strength)
}
