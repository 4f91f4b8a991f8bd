// What Undo takes back, what it costs, and when it can't be used.
import test_tabs { BrowserTab, css, wait }
import ./playing {
  aided_stars, aim_of, basket, news, notes, open_muted, set_aim, stars_shown, throw,
  win_first_street,
}

with test_tabs

test "Undo makes the neighbors forget, and costs the third star alone" {
  tab = open_muted("/")
  expect tab.is_disabled("Undo")
  throw(tab, -30, 44)
  tab.click("Undo")
  expect tab.count(css(".watchful")) == 0 and tab.is_visible("Came home: 0 of 3")
  win_first_street(tab)
  expect stars_shown(tab) == aided_stars

  tab.click("Play again")
  expect tab.is_disabled("Undo")
  win_first_street(tab)
  expect stars_shown(tab).size == 3
}

test "Undo takes a kept one back, in the air or not, with the aim that it had" {
  tab = open_muted("/")
  set_aim(tab, 31, 45)
  tab.click("Throw")
  wait(300ms)

  // A click would wait for the button, and so could come after the trip.
  expect tab.is_enabled("Undo")
  tab.click("Undo")
  wait(10s)
  expect basket(tab) == ["medium", "small"] and notes(tab)[3] == "Wants a medium"

  throw(tab, 31, 45)
  throw(tab, 10, 50)
  tab.click("Undo")
  expect basket(tab) == ["small"] and tab.is_visible("Came home: 0 of 3")
  tab.click("Undo")
  expect tab.texts(css(".basket [aria-pressed=true]")) == ["medium"] and aim_of(tab) == "31 45"
  expect notes(tab)[3] == "Wants a medium"
}

// Presses U all through a trip, which has to go on to its end.
fn expect_no_undo_on_trip(tab: BrowserTab, angle: Int, strength: Int) {
  set_aim(tab, angle, strength)
  tab.click("Throw")
  expect news(tab) == "There it goes…"
  while news(tab) == "There it goes…" {
    expect tab.is_disabled("Undo")
    tab.press("u")
    expect basket(tab) == []
    wait(100ms)
  }
}

test "there's no Undo while the last zucchini is on its trip, whether it will come home or win" {
  set_time_limit(120s)
  tab = open_muted("/?street=1")
  set_aim(tab, 30, 44)
  tab.click("Throw")
  expect news(tab) == "There it goes…" and tab.is_enabled("Undo")
  tab.click("Skip")

  expect_no_undo_on_trip(tab, 0, 30)
  expect tab.is_visible("Came home: 1 of 3") and tab.is_enabled("Undo")
  expect_no_undo_on_trip(tab, -30, 44)
  expect tab.is_disabled("Undo") and stars_shown(tab) == ["Emptied the basket", "No undo or hints"]
}

test "a last zucchini that loses the street can be undone once it has come home" {
  set_time_limit(120s)
  tab = open_muted("/?street=1")
  throw(tab, 30, 44)
  for _ in 0..3 { expect_no_undo_on_trip(tab, 0, 30) }
  tab.click("Undo the last throw")
  expect tab.is_visible("Came home: 2 of 3") and basket(tab) == ["small"]
}
