import ./town

const to_mabel = Throw { number: 0, aim: Aim { angle: 30, strength: 44 } }
const fumble = Throw { number: 1, aim: Aim { angle: 0, strength: 30 } }

fn on_first_street(throws: [Throw]) -> Attempt? { pick_up(town.street_at(1), throws, false, false) }

test "an attempt that's picked up has its throws, and can undo each of them" {
  var attempt = on_first_street([to_mabel, fumble]) else panic("both throws can be made")
  expect attempt.is_just_picked_up and attempt.can_throw()
  expect attempt.basket() == [1] and attempt.game.homecomings() == 1
  expect attempt.undo() == fumble.aim and not attempt.is_just_picked_up
  expect attempt.undo() == to_mabel.aim and not attempt.can_undo()
}

test "throws that can't be made aren't picked up" {
  expect on_first_street([to_mabel, to_mabel]) is none
  expect on_first_street([Throw { ..fumble, number: each(-1, 2) }]) is none
  expect on_first_street([fumble, fumble, fumble])?.game.standing() == :lost
  expect on_first_street([fumble, fumble, fumble, fumble]) is none
}

// An aim of none stands for Undo.
test "picking up an attempt's throws gives its game and its history" (steps: [(u8, Aim?); 8]) {
  plan = town.street_at(each(2, 7))
  var left = Attempt(plan)
  for (number, aim) in steps {
    left.finish_trip()
    left.choose(number % 3)
    if aim is some(thrown) { _ = left.throw(thrown) } else { _ = left.undo() }
  }

  found = pick_up(plan, left.game.throws(), left.was_hinted, left.was_undone)
  expect found?.game == left.game and found?.earlier == left.earlier
  expect found?.was_undone == left.was_undone and found?.is_playing_back == false
}
