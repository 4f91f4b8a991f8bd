import test_tabs { css, wait }
import ./playing {
  aided_stars, aim_of, all_stars, basket, open_muted, set_aim, stars_on_every_street, stars_shown,
  street_name, throw, win_by_hints, win_first_street,
}

with test_tabs

test "a faultless street earns three stars, once the last trip has been seen" {
  tab = open_muted("/")
  throw(tab, 30, 44)
  set_aim(tab, -30, 44)
  tab.click("Throw")
  expect not tab.is_visible("Not a zucchini left!")
  wait(5s)
  expect tab.is_visible("Not a zucchini left!") and tab.is_disabled("Undo")
  expect stars_shown(tab) == all_stars
  tab.click("Play again")
  expect basket(tab) == ["medium", "small"] and not tab.is_visible("Not a zucchini left!")
}

test "a throw that comes home costs a star" {
  tab = open_muted("/")
  throw(tab, 0, 30)
  win_first_street(tab)
  expect stars_shown(tab) == ["Emptied the basket", "No undo or hints"]
}

test "the third throw to come home loses the street, until it's undone" {
  tab = open_muted("/")
  for _ in 0..3 { throw(tab, 0, 30) }
  expect tab.is_visible("It's zucchini for dinner") and tab.is_visible("Came home: 3 of 3")
  expect tab.count(css(".homecomings .used")) == 3 and tab.is_disabled("Throw")
  tab.click("Undo the last throw")
  expect tab.is_visible("Came home: 2 of 3") and not tab.is_disabled("Throw")
  throw(tab, 0, 30)
  tab.click("Try again")
  expect tab.is_visible("Came home: 0 of 3")
}

test "Play again goes back to that street's own opening aim" {
  tab = open_muted("/?street=6")
  expect aim_of(tab) == "-30 44"
  win_by_hints(tab)
  set_aim(tab, 10, 50)
  tab.click("Play again")
  expect aim_of(tab) == "-30 44"
}

test "a win leads to the next street, which is where a later visit begins" {
  tab = open_muted("/")
  win_first_street(tab)
  tab.click("Next street")
  expect street_name(tab) == "2. Hand-Me-Down Road" and basket(tab) == ["medium", "medium"]
  tab.back()
  expect street_name(tab) == "1. Welcome Lane"
  tab.visit("/")
  expect street_name(tab) == "2. Hand-Me-Down Road" and tab.address() == "/?street=2"
}

test "with every street won, the game begins again at 1, and the last has no next street" {
  set_time_limit(120s)
  tab = open_muted("/", saved: ("progress", stars_on_every_street(1)))
  expect tab.address() == "/?street=1" and street_name(tab) == "1. Welcome Lane"
  tab.click("Streets")
  expect tab.is_visible("60 stars so far")
  tab.click("Go to number 60")
  win_by_hints(tab)
  expect stars_shown(tab) == aided_stars
  expect tab.is_visible("That was the last street. See you next summer.")
  expect tab.texts(css(".verdict button")) == ["Play again"]
}
