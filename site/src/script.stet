// Lays a finished trip out in time, so that it can be played back. It decides nothing.
import math { pi }
import ./flight { Flight }
import ./street { Heft, Owner, Spot, Street }
import ./trip { Ending, Trip }
import ./vector { Vector }

pub type Deed =
  | throwing(Flight)
  | fetching  // The finder runs over to it.
  | passing   // They pick it up, and get ready to throw.
  | keeping
  | recognizing
  | floating_home  // It's returned by balloon, since their own throw only ever goes one way.
  | catching       // You take it from the balloon.
  | sighing        // You pick it up from your own lawn.

// `spot` is where the zucchini lay when the actor came to it.
pub data Beat { deed: Deed, actor: Owner, spot: Spot }

pub data Script { heft: Heft, home: Spot, beats: List<Beat> }

// A place in a script. `progress` goes from 0 to 1 during each beat.
pub data Cursor { index: Int = 0, progress: F64 = 0.0 }

pub fn Beat.seconds(self) -> F64 {
  match @deed {
    :throwing(flown) => F64(flown.path.size) / F64(flight.steps_a_second)
    :fetching => 0.4
    :passing => 0.45
    :keeping | :recognizing | :floating_home => 1.3
    :catching | :sighing => 0.8
  }
}

pub fn of_trip(plan: Street, made: Trip) -> Script {
  var beats = List<Beat>()
  for leg in made.legs {
    if leg.thrower != :you {
      beats.push(Beat { deed: :passing, actor: leg.thrower, spot: leg.from })
    }

    flown = flight.fly(plan, made.heft, leg.from, leg.aim)
    beats.push(Beat { deed: :throwing(flown), actor: leg.thrower, spot: leg.from })
    beats.push(Beat { deed: :fetching, actor: plan.owner_at(leg.to), spot: leg.to })
  }

  end = made.legs[made.legs.size - 1].to
  Script {
    heft: made.heft,
    home: plan.home(),
    beats: beats + finale(made.ending, end, plan.home()),
  }
}

fn finale(ending: Ending, spot: Spot, home: Spot) -> List<Beat> {
  match ending {
    :kept(neighbor) => [Beat { deed: :keeping, actor: :neighbor(neighbor), spot }]
    :landed_home => [Beat { deed: :sighing, actor: :you, spot }]
    :returned(neighbor) => [
      Beat { deed: :recognizing, actor: :neighbor(neighbor), spot },
      Beat { deed: :floating_home, actor: :neighbor(neighbor), spot },
      Beat { deed: :catching, actor: :you, spot: home },
    ]
  }
}

// Returns none once the script is over.
pub fn Script.advance(self, from: Cursor, seconds: F64) -> Cursor? {
  var left = from.progress * @beats[from.index].seconds() + seconds
  for index in from.index..@beats.size {
    length = @beats[index].seconds()
    if left < length { return Cursor { index, progress: left / length } }
    left -= length
  }

  none
}

// The part of a flight that has been flown.
pub fn path_so_far(flown: Flight, progress: F64) -> [Vector] {
  flown.path[..(progress * F64(flown.path.size)).to_int_clamped(1, flown.path.size)]
}

pub fn Script.position(self, cursor: Cursor) -> Vector {
  beat = @beats[cursor.index]
  lying = Vector { x: F64(beat.spot.x), y: F64(beat.spot.height) + flight.radius_of(@heft) }
  held = flight.release_point(beat.spot)
  match beat.deed {
    :throwing(flown) => path_so_far(flown, cursor.progress).last() else panic("it has no path")
    :fetching => lying
    :floating_home => {
      eased = (1.0 - (cursor.progress * pi).cos()) / 2.0
      rise = Vector { y: 210.0 * (cursor.progress * pi).sin() }
      held + (flight.release_point(@home) - held) * eased + rise
    }
    :catching => held
    else => lying + (held - lying) * min(cursor.progress * beat.seconds() / 0.2, 1.0)
  }
}

// Degrees clockwise. It turns as if it were rolling, and so comes to rest lying level.
pub fn Script.spin(self, cursor: Cursor) -> F64 {
  :throwing(flown) = @beats[cursor.index].deed else return 0.0
  (@position(cursor).x - F64(flown.rest.x)) * 18.0 / flight.radius_of(@heft)
}
