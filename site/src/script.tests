import ./game { Game }
import ./neighbors { Aim }
import ./handmade

fn played(number: Int, aim: Aim) -> Script {
  of_trip(handmade.streets[0], Game(handmade.streets[0]).foresee(number, aim))
}

test "a returned one is thrown three times, and then floats home" {
  script = played(1, Aim { angle: 30, strength: 44 })
  throwers = script.beats.filter(beat => beat.deed is :throwing(_)).map(beat => beat.actor)
  expect throwers == [:you, :neighbor(:gus), :neighbor(:mabel)]
  expect script.beats.last_items(3).map(beat => beat.deed)
    == [:recognizing, :floating_home, :catching]
  expect script.position(Cursor { index: script.beats.size - 1 }) == Vector { x: 450.0, y: 54.0 }
}

test "the zucchini never jumps, and the script ends" (is_small: Bool, aim: Aim) {
  script = played(if is_small { 1 } else { 0 }, aim)
  var cursor = Cursor {}
  while script.advance(cursor, 0.01) is some(next) {
    expect (script.position(next) - script.position(cursor)).length() < 20.0
    cursor = next
  }

  expect cursor.index == script.beats.size - 1
}

test "one that falls at your feet is picked up from there" {
  script = played(0, Aim { angle: 0, strength: 25 })
  expect script.position(Cursor { index: script.beats.size - 1 }) == Vector { x: 450.0, y: 9.0 }
}
