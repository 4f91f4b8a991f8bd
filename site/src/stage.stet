// The picture of the street, in which you drag to aim.
import ./aiming
import ./art/arcs { AimArrow, Forecast, Trail }
import ./art/people { Figure }
import ./art/scenery { Backdrop, Yards, sky_height, soil_depth }
import ./flight
import ./session
import ./street
import ./vector { Vector }

pub view Stage() {
  // The pointer that's aiming. A second finger is ignored.
  var dragger: Int? = none
  live plan = session.game.street

  <svg
    class="stage"
    viewBox="0 {-sky_height} {street.width} {sky_height + soil_depth}"
    role="img"
    aria-label="The street"
    on.pointerdown={
      if event.button != 0 or (@dragger is some(id) and id != event.id) { return }
      @dragger = event.id
      aim_at(event)
    }
    on.pointermove={if @dragger == event.id { aim_at(event) }}
    on.pointerup={if @dragger == event.id { @dragger = none }}
    on.pointercancel={if @dragger == event.id { @dragger = none }}
  >
    <Backdrop plan={@plan}/>
    <Yards plan={@plan}/>
    if session.game.turns.last() is some(turn) {
      for i, leg in turn.trip.legs key i {
        <Trail
          points={flight.fly(@plan, turn.trip.heft, leg.from, leg.aim).path}
          thrower={leg.thrower}
        />
      }
    }
    for yard, owner in @plan.owners key yard {
      <g transform="translate({@plan.middle_of(yard)})"><Figure person={owner}/></g>
    }
    if session.can_throw { <YourAim/> }
  </svg>
}

fn aim_at(event: PointerEvent) {
  scale = F64(street.width) / event.width
  pointer = Vector { x: event.x * scale, y: F64(sky_height) - event.y * scale }
  aim = aiming.from_arrow(pointer - flight.release_point(session.game.street.home()))
  session.set_aim(aim.angle, aim.strength)
}

view YourAim() {
  plan = session.game.street
  hand = flight.release_point(plan.home())

  <g class="your-aim">
    <Forecast
      flown={flight.fly(plan, session.chosen_heft, plan.home(), session.aim)}
      thrower={:you}
    />
    <AimArrow from={hand} to={hand + aiming.arrow(session.aim)}/>
  </g>
}
