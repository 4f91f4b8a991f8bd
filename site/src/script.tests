import ./game { Game }
import ./neighbors { Aim }
import ./handmade
import ./town { StreetNumber }

fn played(number: Int, aim: Aim) -> Script {
  of_trip(handmade.streets[0], Game(handmade.streets[0]).foresee(number, aim))
}

test "a returned zucchini is thrown three times, and then floats home" {
  script = played(1, Aim { angle: 30, strength: 44 })
  throwers = script.beats.filter(beat => beat.deed is :throwing(_)).map(beat => beat.actor)
  expect throwers == [:you, :neighbor(:gus), :neighbor(:mabel)]
  expect script.beats.last_items(3).map(beat => beat.deed)
    == [:recognizing, :floating_home, :catching]
  expect script.position(Cursor { index: script.beats.size - 1 }) == Vector { x: 450.0, y: 54.0 }
}

test "the zucchini never jumps, and the script ends" (is_small: Bool, aim: Aim) {
  script = played(if is_small { 1 } else { 0 }, aim)
  var cursor = Cursor {}
  while script.advance(cursor, 0.01) is some(next) {
    expect (script.position(next) - script.position(cursor)).length() < 20.0
    cursor = next
  }

  expect cursor.index == script.beats.size - 1
}

test "a zucchini that falls at your feet is picked up from there" {
  script = played(0, Aim { angle: 0, strength: 25 })
  expect script.position(Cursor { index: script.beats.size - 1 }) == Vector { x: 450.0, y: 9.0 }
}

test "on any street, what's played back is the trip that was made" (
  street_number: StreetNumber,
  pick: u8,
  aim: Aim,
) {
  plan = town.street_at(street_number)
  made = Game(plan).foresee(Int(pick) % plan.crop.size, aim)
  beats = of_trip(plan, made).beats
  shown = beats.filter_map(beat => {
    if beat.deed is :throwing(flown) { (beat.actor, beat.spot, flown.rest) } else { none }
  })

  expect shown == made.legs.map(leg => (leg.thrower, leg.from, leg.to))
  keepers = beats.filter(beat => beat.deed == :keeping).map(beat => beat.actor)
  senders = beats.filter(beat => beat.deed == :floating_home).map(beat => beat.actor)
  match made.ending {
    :kept(neighbor) => expect keepers == [:neighbor(neighbor)] and senders.is_empty()
    :returned(neighbor) => expect senders == [:neighbor(neighbor)] and keepers.is_empty()
    :landed_home => expect keepers.is_empty() and senders.is_empty()
  }
}
