import test_tabs { BrowserTab, open_tab }
import ./playing { open_muted, set_aim, throw, win_first_street }

with test_tabs

fn stars_saved(tab: BrowserTab) -> Text { tab.stored(:local, "progress") else "nothing" }

// This lands in your own yard.
fn fumble(tab: BrowserTab) { throw(tab, 0, 30) }

test "stars are saved only by a win, and go up with a better one but not down with a worse" {
  tab = open_muted("/?street=1")
  for _ in 0..3 { fumble(tab) }
  expect stars_saved(tab) == "nothing"
  tab.click("Undo the last throw")
  win_first_street(tab)
  expect stars_saved(tab) == `{"best":{"1":1}}`

  tab.click("Play again")
  tab.click("Hint")
  win_first_street(tab)
  expect stars_saved(tab) == `{"best":{"1":2}}`

  tab.click("Play again")
  fumble(tab)
  tab.click("Hint")
  win_first_street(tab)
  expect stars_saved(tab) == `{"best":{"1":2}}`
}

test "tabs that are played at the same time keep each other's stars" {
  faultless = open_muted("/?street=1")
  (clumsy, elsewhere) = (open_tab("/?street=1"), open_tab("/?street=3"))
  fumble(clumsy)
  for tab in [clumsy, faultless] { throw(tab, 30, 44) }
  fumble(elsewhere)
  throw(elsewhere, 30, 60)
  set_aim(elsewhere, 30, 59)
  for tab in [faultless, clumsy] { set_aim(tab, -30, 44) }

  for tab in [faultless, elsewhere, clumsy] { tab.click("Throw") }
  expect stars_saved(clumsy) == `{"best":{"1":3,"3":2}}`
}

test "one damaged entry hides all the stars, and the next win sets the old text aside" {
  damaged = `{"best":{"2":3,"3":4}}`
  tab = open_muted("/", saved: ("progress", damaged))
  expect tab.address() == "/?street=1"
  tab.click("Streets")
  expect tab.is_visible("0 stars so far")
  tab.click("Close")
  win_first_street(tab)
  expect stars_saved(tab) == `{"best":{"1":3}}` and tab.stored(:local, "progress.unread") == damaged
}
