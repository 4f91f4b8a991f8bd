// The picture of the street, in which you drag to aim.
import icons { Icon }
import ./actors { People, Speech, Trails, Traveler }
import ./aiming
import ./art/arcs { AimArrow, Forecast }
import ./art/scenery { Backdrop, Yards, sky_height, soil_depth }
import ./flight
import ./hints
import ./peek { PeekedThrow }
import ./session
import ./street
import ./vector { Vector }

pub view Stage() {
  <div class="stage">
    <div class="world">
      <Picture/>
      <Speech/>
    </div>
    if session.playback is not none {
      <button class="skip small" on.click={session.finish_trip()}>
        <Icon name={icons.fast_forward}/>"Skip"
      </button>
    }
  </div>
}

view Picture() {
  // The pointer that's aiming. A second finger is ignored.
  var dragger: Int? = none
  live plan = session.game.street

  <svg
    class="street"
    viewBox="0 {-sky_height} {street.width} {sky_height + soil_depth}"
    role="img"
    aria-label="The street"
    on.pointerdown={
      if event.button != 0 or (@dragger is some(id) and id != event.id) { return }
      @dragger = event.id
      aim_at(event)
    }
    on.pointermove={if @dragger == event.id { aim_at(event) }}
    on.pointerup={if @dragger == event.id { @dragger = none }}
    on.pointercancel={if @dragger == event.id { @dragger = none }}
  >
    <Backdrop plan={@plan}/>
    <Yards plan={@plan}/>
    <GoldenGrass/>
    <Trails/>
    <People/>
    if session.can_throw {
      <PeekedThrow/>
      <YourAim/>
      if session.number == 1 and session.game.turns.is_empty() { <Welcome/> }
    }
    <Traveler/>
  </svg>
}

fn aim_at(event: PointerEvent) {
  if not session.can_throw { return }
  scale = F64(street.width) / event.width
  pointer = Vector { x: event.x * scale, y: F64(sky_height) - event.y * scale }
  aim = aiming.from_arrow(pointer - flight.release_point(session.game.street.home()))
  session.set_aim(aim.angle, aim.strength)
}

view YourAim() {
  hand = flight.release_point(session.game.street.home())

  <g class="your-aim">
    <AimArrow from={hand} to={hand + aiming.arrow(session.aim)}/>
    <Forecast flown={session.your_flight} thrower={:you}/>
  </g>
}

// A blade of grass on each spot that a hint recommends.
view GoldenGrass() {
  spots = hints.good_trips.map(good => good.legs[0].to)

  if spots.is_empty() { return }

  blades = spots.map(spot => "M{spot.x} {14 - spot.height}v{-20 - spot.x % 3 * 3}")

  <path class="golden-grass" d={blades.join("")}/>
}

// The first street says what to do, in the sky.
view Welcome() {
  knob = flight.release_point(session.game.street.home()) + aiming.arrow(session.aim)
  <g class="welcome">
    <text class="motto" x="600" y="-335">"Empty your basket. Don't let them come home."</text>
    <text x="600" y="-300">"A neighbor who doesn't want a zucchini throws it on, the same way every time."</text>
    <text x={knob.x} y={-knob.y - 26.0}>"Drag to aim"</text>
  </g>
}
