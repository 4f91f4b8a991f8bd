import test_tabs { BrowserTab, open_tab }
import ./playing { open_muted, set_aim, throw }

with test_tabs

fn stars_saved(tab: BrowserTab) -> Text { tab.stored(:local, "progress") else "nothing" }

// These two throws win the first street, and a fumble lands in your own yard.
const welcome_lane = [(30, 44), (-30, 44)]
const fumble = (0, 30)

fn play(tab: BrowserTab, throws: [(Int, Int)]) {
  for (angle, strength) in throws { throw(tab, angle, strength) }
}

test "stars are saved only by a win, and go up with a better one but not down with a worse" {
  tab = open_muted("/?street=1")
  play(tab, [fumble, fumble, fumble])
  expect stars_saved(tab) == "nothing"
  tab.click("Undo the last throw")
  play(tab, welcome_lane)
  expect stars_saved(tab) == `{"best":{"1":1}}`

  tab.click("Play again")
  tab.click("Hint")
  play(tab, welcome_lane)
  expect stars_saved(tab) == `{"best":{"1":2}}`

  tab.click("Play again")
  play(tab, [fumble])
  tab.click("Hint")
  play(tab, welcome_lane)
  expect stars_saved(tab) == `{"best":{"1":2}}`
}

test "tabs that are played at the same time keep each other's stars" {
  faultless = open_muted("/?street=1")
  (clumsy, elsewhere) = (open_tab("/?street=1"), open_tab("/?street=3"))
  play(clumsy, [fumble, welcome_lane[0]])
  play(faultless, [welcome_lane[0]])
  play(elsewhere, [fumble, (30, 60)])
  set_aim(elsewhere, 30, 59)
  for tab in [faultless, clumsy] { set_aim(tab, -30, 44) }

  for tab in [faultless, elsewhere, clumsy] { tab.click("Throw") }
  expect stars_saved(clumsy) == `{"best":{"1":3,"3":2}}`
}
