// Hints, and noticing that a street can no longer be won.
import ./routes { Reach }
import ./session
import ./town { StreetNumber }
import ./trip { Trip }

data Survey { number: StreetNumber, reach: Reach }

// Every throw of yours on one street. It takes a moment, so it's only made once it's needed.
var survey: Survey? = none

live is_surveyed = @survey?.number == session.number

pub live is_thinking =
  (session.wants_hint or routes.may_be_stuck(session.game)) and not @is_surveyed

task make_survey {
  run while @is_thinking
  restart on session.number

  var reach = Reach {}
  for batch in routes.angles.chunks(6).list() {
    _ = await Window.next_frame()
    for angle in batch { reach.explore(session.game.street, angle) }
  }

  @survey = Survey { number: session.number, reach }
}

pub live is_stuck = @is_surveyed and @survey?.reach.is_stuck(session.game) == true

// The ways to deliver the zucchini in your hand, if you've asked for them.
pub live good_trips: List<Trip> = if session.wants_hint
    and @is_surveyed
    and @survey is some(survey) {
  survey.reach.good_trips(session.game, session.chosen)
} else {
  []
}

pub live is_on_target = @good_trips.any(good => good.legs[0].to == session.your_flight.rest)

pub fn aim_for_me() {
  good = @good_trips.first() else return
  session.set_aim(good.legs[0].aim.angle, good.legs[0].aim.strength)
}
