// The parts of the picture that move: the people, the zucchini and their trails.
import ./aiming
import ./art/arcs { Trail }
import ./art/people { Figure }
import ./art/scenery { sky_height, soil_depth }
import ./art/trinkets { Balloon, Basket, Heart, WatchfulEye, WishBubble }
import ./art/vegetable { Vegetable }
import ./cast { Actor }
import ./flight
import ./game { Game, Zucchini }
import ./neighbors { Neighbor }
import ./script
import ./session
import ./street { Heft, Street }
import ./vector { Vector }

live actors = List.filled_by(session.game.street.owners.size, yard => {
  cast.actor(session.game, yard, session.beats_begun, session.aim.angle)
})

pub view People() {
  game = session.game
  waiting = session.basket.filter(number => number != session.chosen)

  <YourBasket plan={game.street} hefts={waiting.map(number => game.crop[number].heft)}/>
  for yard, actor in @actors key yard {
    <Person actor={actor}>
      if actor.person is :neighbor(neighbor) {
        <Belongings neighbor={neighbor} wish_shift={actor.wish_shift}/>
      }
    </Person>
  }
}

// The people as they are before a game begins, on a street that may have no yard of yours yet.
pub view Residents(plan: Street) {
  game = Game(plan)
  has_home = plan.owners.has(:you)

  if has_home { <YourBasket plan={plan} hefts={plan.crop}/> }
  for yard, owner in plan.owners key yard {
    actor = cast.actor(game, yard, [], if has_home { aiming.to_begin(plan).angle } else { 0 })
    <Person actor={actor}>
      if owner is :neighbor(neighbor) and plan.wish_of(neighbor) is some(heft) {
        <Wish heft={heft} shift={actor.wish_shift}/>
      }
    </Person>
  }
}

view YourBasket(plan: Street, hefts: [Heft]) {
  <g transform="translate({plan.home().x - 62})"><Basket hefts={hefts}/></g>
}

// The bubble moves aside to make room for a watchful eye.
view Wish(heft: Heft, shift: Int, is_watchful: Bool = false) {
  (across, up) = if is_watchful { (14, 18) } else { (0, 0) }

  <g transform="translate({shift + across} {-up})"><WishBubble heft={heft}/></g>
}

view Person(actor: Actor, children: view()) {
  <g class="person" style.translate="{actor.x}px {-actor.height}px">
    <g transform="scale({actor.facing} 1)">
      <Figure person={actor.person} pose={actor.pose} mood={actor.mood}/>
    </g>
    children()
  </g>
}

// What a neighbor has kept, and what's on their mind.
view Belongings(neighbor: Neighbor, wish_shift: Int) {
  game = session.game
  kept: read Zucchini? = game.crop.first_where(zucchini => zucchini.keeper == neighbor)

  if kept is some(zucchini) {
    <g class="zucchini" transform="translate(0 -30) rotate(-14)">
      <Vegetable heft={zucchini.heft}/>
    </g>
  }

  // A speech bubble takes the place of the rest.
  if session.beats_begun.last()?.actor == :neighbor(neighbor) { return }

  is_watchful = session.is_known_to(neighbor)

  if is_watchful { <WatchfulEye/> }
  if kept is none and game.street.wish_of(neighbor) is some(heft) {
    <Wish heft={heft} shift={wish_shift} is_watchful={is_watchful}/>
  } else if kept is not none and not is_watchful {
    <Heart/>
  }
}

// The zucchini that's in your hand, or on its trip.
pub view Traveler() {
  if session.playback is some(script) {
    cursor = session.cursor
    position = script.position(cursor)
    <Loose position={position} spin={script.spin(cursor)}>
      if script.beats[cursor.index].deed == :floating_home { <Balloon/> }
    </Loose>

    // This points at one that has gone out of the top of the picture.
    if position.y > F64(sky_height) {
      <path transform="translate({position.x} {-sky_height})" d="M0 4l9 14h-18z" fill="#22693a"/>
    }
  } else if session.basket.has(session.chosen) {
    <Loose position={flight.release_point(session.game.street.home())} spin={-80.0}/>
  }
}

view Loose(position: Vector, spin: F64, children: view()) {
  <g class="zucchini traveler" transform="translate({arcs.at(position)})">
    children()
    <g transform="rotate({spin.to_fixed(0)})"><Vegetable heft={session.chosen_heft}/></g>
  </g>
}

// The trip that's being played back, or else the last one.
pub view Trails() {
  if session.playback is not none {
    for i, beat in session.beats_begun key i {
      :throwing(flown) = beat.deed else continue
      progress = if i + 1 < session.beats_begun.size { 1.0 } else { session.cursor.progress }
      <Trail points={script.path_so_far(flown, progress).list()} thrower={beat.actor}/>
    }
  } else if session.game.turns.last() is some(turn) {
    for i, leg in turn.trip.legs key i {
      flown = flight.fly(session.game.street, turn.trip.heft, leg.from, leg.aim)
      <Trail points={flown.path} thrower={leg.thrower}/>
    }
  }
}

pub view Speech() {
  beat = session.beats_begun.last() else return
  remark = cast.remark(beat) else return
  speaker = @actors.first_where(actor => actor.person == beat.actor) else return
  across = F64(speaker.x) * 100.0 / F64(street.width)
  up = F64(soil_depth + speaker.height + 96) * 100.0 / F64(soil_depth + sky_height)

  // The bubble slides to one side near the ends of the street, so that it's never cut off.
  <p
    class="speech"
    key={remark.text()}
    style.left="{across}%"
    style.bottom="{up}%"
    style.translate="{-across}% 0"
  >
    {remark}
    <span style.left="clamp(1em, {across}%, 100% - 1em)"></span>
  </p>
}
