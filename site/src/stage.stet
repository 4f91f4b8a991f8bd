// The picture of the street, in which you drag to aim.
import icons { Icon }
import ./actors { People, Speech, Trails, Traveler }
import ./aiming
import ./art/arcs { AimArrow, Forecast }
import ./art/scenery { Backdrop, Yards, sky_height, soil_depth }
import ./flight
import ./hints
import ./peek { PeekedThrow }
import ./session
import ./street
import ./vector { Vector }

// The first street says what to do, until you've thrown something.
live is_welcoming =
  session.venue == :numbered(1) and session.can_throw and session.game.turns.is_empty()

// On a phone, the styles zoom in on this point during a trip.
fn zoom_percent() -> F64 {
  playback = session.playback else return 50.0
  x = playback.position(session.cursor).x
  (x * 140.0 / F64(street.width) - 20.0).clamp(0.0, 100.0)
}

pub view Stage() {
  <div class="stage">
    <div
      class="world"
      class.following={session.playback is not none}
      style.transform-origin="{zoom_percent()}% 100%"
    >
      <Picture/>
      <Speech/>
    </div>
    if @is_welcoming {
      <p class="welcome">
        <b>"Empty your basket. Don't let them come home."</b>
        "A neighbor who doesn't want a zucchini throws it on, the same way every time."
      </p>
    }
    if session.playback is not none {
      <button class="skip small" on.click={session.finish_trip()}>
        <Icon name={icons.fast_forward}/>"Skip"
      </button>
    }
  </div>
}

view Picture() {
  // The pointer that's aiming. A second finger is ignored.
  var dragger: Int? = none
  live plan = session.game.street

  <svg
    class="street"
    viewBox="0 {-sky_height} {street.width} {sky_height + soil_depth}"
    role="img"
    aria-label="The street"
    on.pointerdown={
      if event.button != 0 or (@dragger is some(id) and id != event.id) { return }
      @dragger = event.id
      aim_at(event)
    }
    on.pointermove={if @dragger == event.id { aim_at(event) }}
    on.pointerup={if @dragger == event.id { @dragger = none }}
    on.pointercancel={if @dragger == event.id { @dragger = none }}
  >
    <Backdrop plan={@plan}/>
    <Yards plan={@plan}/>
    <GoldenGrass/>
    <Trails/>
    <People/>
    if session.can_throw {
      <PeekedThrow/>
      <YourAim/>
    }
    <Traveler/>
  </svg>
}

fn aim_at(event: PointerEvent) {
  if not session.can_throw { return }
  scale = F64(street.width) / event.width
  pointer = Vector { x: event.x * scale, y: F64(sky_height) - event.y * scale }
  aim = aiming.from_arrow(pointer - flight.release_point(session.game.street.home()))
  session.set_aim(aim.angle, aim.strength)
}

view YourAim() {
  hand = flight.release_point(session.game.street.home())
  knob = hand + aiming.arrow(session.aim)

  <g class="your-aim">
    <AimArrow from={hand} to={knob}/>
    if @is_welcoming { <text x={knob.x} y={-knob.y - 26.0}>"Drag to aim"</text> }
    <Forecast flown={session.your_flight} thrower={:you}/>
  </g>
}

// A blade of grass on each spot that a hint recommends.
view GoldenGrass() {
  spots = hints.good_trips.map(good => good.first_stop())

  if spots.is_empty() { return }

  blades = spots.map(spot => "M{spot.x} {14 - spot.height}v{-20 - spot.x % 3 * 3}")

  <path class="golden-grass" d={blades.join("")}/>
}
