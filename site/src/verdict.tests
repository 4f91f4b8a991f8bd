import test_tabs { BrowserTab, css, wait }
import ./playing { aim_of, basket, notes, open_muted, set_aim, throw }

with test_tabs

fn stars_shown(tab: BrowserTab) -> List<Text> { tab.texts(css(".verdict .earned")) }

test "a faultless street earns three stars, once the last trip has been seen" {
  tab = open_muted("/")
  throw(tab, 30, 44)
  set_aim(tab, -30, 44)
  tab.click("Throw")
  expect not tab.is_visible("Not a zucchini left!")
  wait(5s)
  expect tab.is_visible("Not a zucchini left!") and tab.is_disabled("Undo")
  expect stars_shown(tab) == ["Emptied the basket", "Nothing came home", "No undo or hints"]
  tab.click("Play again")
  expect basket(tab) == ["medium", "small"] and not tab.is_visible("Not a zucchini left!")
}

test "a throw that comes home costs a star" {
  tab = open_muted("/")
  throw(tab, 0, 30)
  throw(tab, 30, 44)
  throw(tab, -30, 44)
  expect stars_shown(tab) == ["Emptied the basket", "No undo or hints"]
}

test "Undo makes the neighbors forget, and costs a different star" {
  tab = open_muted("/")
  expect tab.is_disabled("Undo")
  throw(tab, -30, 44)
  tab.click("Undo")
  expect tab.count(css(".watchful")) == 0 and tab.is_visible("Came home: 0 of 3")
  throw(tab, 30, 44)
  throw(tab, -30, 44)
  expect stars_shown(tab) == ["Emptied the basket", "Nothing came home"]

  tab.click("Play again")
  expect tab.is_disabled("Undo")
  throw(tab, 30, 44)
  throw(tab, -30, 44)
  expect stars_shown(tab).size == 3
}

test "Undo takes a kept one back, in the air or not, with the aim that it had" {
  tab = open_muted("/")
  throw(tab, 31, 45)
  set_aim(tab, 10, 50)
  tab.click("Throw")
  wait(300ms)
  tab.click("Undo")
  wait(10s)
  expect basket(tab) == ["small"] and tab.is_visible("Came home: 0 of 3")
  tab.click("Undo")
  expect tab.texts(css(".basket [aria-pressed=true]")) == ["medium"] and aim_of(tab) == "31 45"
  expect notes(tab)[3] == "Wants a medium"
}

test "the third throw to come home loses the street, until it's undone" {
  tab = open_muted("/")
  for _ in 0..3 { throw(tab, 0, 30) }
  expect tab.is_visible("It's zucchini for dinner") and tab.is_visible("Came home: 3 of 3")
  expect tab.count(css(".homecomings .used")) == 3 and tab.is_disabled("Throw")
  tab.click("Undo the last throw")
  expect tab.is_visible("Came home: 2 of 3") and not tab.is_disabled("Throw")
  throw(tab, 0, 30)
  tab.click("Try again")
  expect tab.is_visible("Came home: 0 of 3")
}
