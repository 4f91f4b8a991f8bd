// Back and Forward, in a browser that keeps the pages that you've left and shows them again.
import test_tabs { BrowserTab, css, open_tab }
import ./playing {
  aim_of, basket, news, notes, open_in_chromium, open_muted, pick_street, picked_up, set_aim,
  stars_shown, street_name, throw,
}

with test_tabs

test "Back has the throw that was made after the address was entered again" {
  set_time_limit(120s)
  tab = open_in_chromium("/")
  tab.visit("/")
  throw(tab, 30, 44)
  tab.back()
  expect notes(tab)[3] == "Has a medium" and basket(tab) == ["small"]
  expect news(tab).starts_with(picked_up)
  throw(tab, 0, 30)
  tab.reload()
  expect notes(tab)[3] == "Has a medium" and tab.is_visible("Came home: 1 of 3")
}

test "Back doesn't give back the star of a hint, or of a throw that came home" {
  set_time_limit(120s)
  is_hinted = each(true, false)
  tab = open_in_chromium("/?street=1")
  throw(tab, 30, 44)
  tab.visit("/")
  if is_hinted { tab.click("Hint") } else { throw(tab, 0, 30) }
  tab.back()
  throw(tab, -30, 44)
  expect stars_shown(tab)
    == ["Emptied the basket", if is_hinted { "Nothing came home" } else { "No undo or hints" }]
  expect tab.stored(:local, "progress") == `{"best":{"1":2}}`
}

test "Back doesn't bring up a game that was started over" {
  set_time_limit(120s)
  tab = open_in_chromium("/?street=1")
  throw(tab, 30, 44)
  tab.visit("/")
  tab.click("Start over")
  tab.back()
  expect basket(tab) == ["medium", "small"] and tab.is_disabled("Undo")
}

test "Back opens a street afresh after a throw on another, and Forward picks that one up" {
  set_time_limit(120s)
  tab = open_in_chromium("/?street=1")
  throw(tab, 30, 44)
  tab.visit("/?street=3")
  throw(tab, 30, 44)
  tab.back()
  expect street_name(tab) == "1. Welcome Lane" and basket(tab) == ["medium", "small"]
  tab.forward()
  expect street_name(tab) == "3. Marrow Mews" and basket(tab) == ["giant"]
}

test "a trip that you left has ended when you go Back" {
  set_time_limit(120s)
  tab = open_in_chromium("/?street=1")
  tab.click("Throw")
  expect news(tab) == "There it goes…"
  tab.visit("/?street=3")
  tab.back()
  expect news(tab).starts_with(picked_up) and not tab.is_visible("Skip")
  expect notes(tab)[3] == "Has a medium"
}

test "Back from one address of a street to another has what another tab threw" {
  tab = open_muted("/?street=1&from=chat")
  pick_street(tab, "Welcome Lane")
  throw(open_tab("/?street=1"), 30, 44)
  tab.back()
  expect basket(tab) == ["small"] and news(tab).starts_with(picked_up)
}

test "switching to another tab and back changes nothing on the screen" {
  set_time_limit(120s)
  tab = open_in_chromium("/?street=1")
  throw(tab, 30, 44)
  set_aim(tab, 5, 50)
  before = tab.screen()
  tab.hide()
  throw(open_tab("/?street=1"), 0, 30)
  tab.show()
  expect tab.screen() == before
}

type Play = deliver | fumble | leave_in_the_air | hint | undo | start_over
type Way = enter_bare_address | enter_other_street | pick_other_street

// These are for streets 1 and 3.
fn aim_to_deliver(tab: BrowserTab) {
  match (tab.address()[..], tab.texts(css(".basket [aria-pressed=true]")).join("")[..]) {
    ("/?street=1", "small") => set_aim(tab, -30, 44)
    (_, "giant") => set_aim(tab, 30, 59)
    else => set_aim(tab, 30, 44)
  }
}

fn play(tab: BrowserTab, what: Play) {
  if what == :fumble { set_aim(tab, 0, 30) } else { aim_to_deliver(tab) }
  keys: List<Text> = match what {
    :deliver | :fumble => ["t", "t"]
    :leave_in_the_air => ["t"]
    :hint => ["h"]
    :undo => ["u"]
    :start_over => ["r"]
  }

  for key in keys { tab.press(key) }
}

fn leave(tab: BrowserTab, way: Way) {
  (other, name) = if tab.address() == "/?street=1" {
    (3, "Marrow Mews")
  } else {
    (1, "Welcome Lane")
  }

  match way {
    :enter_bare_address => tab.visit("/")
    :enter_other_street => tab.visit("/?street={other}")
    :pick_other_street => pick_street(tab, name)
  }
}

// A new tab shows what a reload would, and leaves this one's page as it is.
fn expect_as_if_reloaded(tab: BrowserTab, then: [Play]) {
  loaded = open_tab(tab.address())
  expect tab.screen() == loaded.screen() and aim_of(tab) == aim_of(loaded)
  for what in then {
    for either in [tab, loaded] { play(either, what) }
  }

  expect stars_shown(tab) == stars_shown(loaded)
  loaded.close()
}

// Chromium is too slow for hundreds of drawn sessions, so this tries every short one.
test "however you left, and whatever you played, Back and Forward show what a reload would" {
  set_time_limit(300s)
  (way, what) = (each(Way.all), each(Play.all))
  tab = open_in_chromium("/?street=1")
  play(tab, :deliver)
  leave(tab, way)
  play(tab, what)
  tab.back()
  expect_as_if_reloaded(tab, [])
  play(tab, what)
  tab.forward()

  // Only a win shows whether a hint or an Undo still counts.
  expect_as_if_reloaded(tab, [:deliver, :deliver])
}
