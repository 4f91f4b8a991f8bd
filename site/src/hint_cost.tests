// When a hint costs the third star: in one tab, with no route left, and on the remembered street.
import test_tabs { BrowserTab, becomes_true, css, open_tab, wait }
import ./editing { make_a_street, save_and_play }
import ./game { Game, Throw, Zucchini }
import ./playing {
  aided_stars, aim_of, all_stars, await_street, basket, everything_saved, news, open_bare,
  open_made, open_muted, pick_street, picked_up, set_aim, stars_shown, throw, throw_as_aimed,
  waste_the_giant, win_first_street,
}
import ./routes { Reach }
import ./samples { test_row }
import ./town

with test_tabs

test "a hint still costs its star after Start over, until the street has been won" {
  tab = open_muted("/?street=3")
  tab.click("Zucchini 2, giant")
  tab.click("Hint")
  expect becomes_true(5s, () => tab.count(css(".golden-grass")) == 1)
  tab.click("Aim for me")
  tab.click("Start over")
  expect aim_of(tab) == "30 59" and tab.count(css(".golden-grass")) == 0
  tab.click("Zucchini 2, giant")
  throw_as_aimed(tab)
  throw(tab, 30, 44)
  expect stars_shown(tab) == aided_stars and tab.stored(:local, "progress") == `{"best":{"3":2}}`

  tab.click("Play again")
  expect aim_of(tab) == "30 44"
  throw_as_aimed(tab)
  throw(tab, 30, 59)
  expect stars_shown(tab) == all_stars and tab.stored(:local, "progress") == `{"best":{"3":3}}`
  tab.click("Play again")
  expect aim_of(tab) == "30 44"
}

test "losing, Try again and R don't clear a hint" {
  tab = open_muted("/?street=1")
  tab.click("Hint")
  for _ in 0..3 { throw(tab, 0, 30) }
  tab.click("Try again")
  tab.press("r")
  expect aim_of(tab) == "0 30"
  win_first_street(tab)
  expect stars_shown(tab) == aided_stars
}

test "Start over forgives an Undo, but not a hint that came with it" {
  is_hinted = each(false, true)
  tab = open_muted("/?street=1")
  if is_hinted { tab.click("Hint") }
  throw(tab, 0, 30)
  tab.click("Undo")
  tab.click("Start over")
  win_first_street(tab)
  expect stars_shown(tab) == if is_hinted { aided_stars } else { all_stars }
}

test "saving the street that you're on starts it over, and a hint still costs its star" {
  tab = open_made(test_row)
  tab.click("Hint")
  throw(tab, -30, 44)
  make_a_street(tab)
  save_and_play(tab)
  throw(tab, -30, 44)
  throw(tab, 30, 44)
  expect stars_shown(tab) == aided_stars
}

test "Start over and R clear a hint and the aim after a win, even while it's in the air" {
  (uses_key, is_watched) = (each(false, true), each(false, true))
  tab = open_muted("/?street=1")
  tab.click("Hint")
  throw(tab, 30, 44)
  set_aim(tab, -30, 44)
  tab.click("Throw")
  if is_watched { tab.click("Skip") }
  if uses_key { tab.press("r") } else { tab.click("Start over") }
  expect aim_of(tab) == "30 44" and tab.stored(:local, "progress") == `{"best":{"1":2}}`
  win_first_street(tab)
  expect stars_shown(tab) == all_stars
}

test "a reload clears a hint on a street that isn't remembered" {
  tab = open_muted("/?street=1")
  tab.click("Hint")
  tab.reload()
  win_first_street(tab)
  expect stars_shown(tab) == all_stars
}

test "a hint on a street that isn't remembered is cleared by leaving, but not by picking it again" {
  has_left = each(false, true)
  tab = open_muted("/?street=1")
  tab.click("Hint")
  if has_left { pick_street(tab, "Marrow Mews") }
  pick_street(tab, "Welcome Lane")
  win_first_street(tab)
  expect stars_shown(tab) == if has_left { all_stars } else { aided_stars }
}

fn stars_on_trying_again(tab: BrowserTab) -> Int {
  tab.click("Try again")
  throw(tab, 30, 44)
  throw(tab, 30, 59)
  stars_shown(tab).size
}

test "while No route left shows, Hint is grayed out, and neither it nor H does or costs anything" {
  tab = open_muted("/?street=3")
  waste_the_giant(tab)
  expect becomes_true(3s, () => tab.is_visible("No route left"))
  expect tab.is_disabled("Hint")
  (screen, saved) = (tab.screen(), everything_saved(tab))
  tab.fire_event("Hint", "click")
  tab.press("h")
  expect tab.screen() == screen and everything_saved(tab) == saved
  expect stars_on_trying_again(tab) == 3
}

test "pressing Hint in the moment before No route left appears costs nothing" {
  tab = open_muted("/?street=3")
  waste_the_giant(tab)
  tab.reload()
  expect not tab.is_visible("No route left")
  tab.click("Hint")
  expect becomes_true(3s, () => tab.is_visible("No route left"))
  expect news(tab).starts_with(picked_up)
  expect stars_on_trying_again(tab) == 3
}

test "a hint from before the last route closed still costs its star" {
  tab = open_muted("/?street=3")
  tab.click("Hint")
  waste_the_giant(tab)
  expect stars_on_trying_again(tab) == 2
}

// A first throw that comes home, and that leaves a route or doesn't, if the street has one.
fn find_miss(start: Game, reach: Reach, leaves_route: Bool) -> Throw? {
  var tried = List<List<Zucchini>>()
  for number, zucchini in start.crop {
    for (heft, _), aim in reach.aims {
      if heft != zucchini.heft { continue }
      after = start.after(number, aim)
      if after.homecomings() == 0 or tried.has(after.crop) { continue }
      if reach.can_win(after) == leaves_route { return Throw { number, aim } }
      tried.push(after.crop)
    }
  }

  none
}

fn make_throw(tab: BrowserTab, made: Throw) {
  tab.click(css(".basket [aria-label^='Zucchini {made.number + 1},']"))
  throw(tab, made.aim.angle, made.aim.strength)
}

// Starting over at once gives the page no time to find out about the route after the press.
test "pressing Hint costs the third star just if a route is left, however soon it comes" {
  set_time_limit(120s)
  (number, leaves_route, pause) = (each(3, 7, 12), each(true, false), each(0s, 200ms, 2s))
  var game = Game(town.street_at(number))
  reach = Reach.of(game.street, routes.angles)
  tab = open_muted("/?street={number}")
  make_throw(tab, find_miss(game, reach, leaves_route) else panic("these streets have both kinds"))
  wait(pause)
  tab.press("h")
  tab.press("r")
  while game.basket().first() is some(next) {
    aim = reach.good_trips(game, next)[0].your_aim()
    make_throw(tab, Throw { number: next, aim })
    expect game.throw(next, aim)
  }

  expect stars_shown(tab).size == if leaves_route { 2 } else { 3 }
}

test "a hint or an Undo still costs its star when you come back, before the last throw or after" {
  (aid, is_before) = (each("Hint", "Undo"), each(true, false))
  tab = open_muted("/?street=1")
  if not is_before { throw(tab, 30, 44) }
  if aid == "Undo" { throw(tab, 0, 30) }
  tab.click(aid)
  if is_before { throw(tab, 30, 44) }
  tab.reload()
  wait(3s)
  expect news(tab).starts_with(picked_up) and tab.count(css(".golden-grass")) == 0
  throw(tab, -30, 44)
  expect stars_shown(tab) == aided_stars
}

test "a hint in a tab that's behind costs its star when that tab comes back to the other's game" {
  behind = open_muted("/?street=1")
  ahead = open_tab("/?street=1")
  throw(ahead, 30, 44)
  behind.click("Hint")
  if each(false, true) { throw(ahead, 0, 30) }
  behind.reload()
  throw(behind, -30, 44)
  expect behind.is_visible("Not a zucchini left!")
  expect not stars_shown(behind).has("No undo or hints")
}

// Returns a tab with one throw to go, whose game has had a hint in a second tab.
fn hinted_elsewhere() -> BrowserTab {
  first = open_muted("/?street=1")
  throw(first, 30, 44)
  open_bare().click("Hint")
  first
}

test "a hint in one tab costs its star in the tab that wins, but shows no golden grass there" {
  first = hinted_elsewhere()
  wait(3s)
  expect first.count(css(".golden-grass")) == 0
  throw(first, -30, 44)
  expect stars_shown(first) == aided_stars
  first.click("Streets")
  expect first.name_of(css("a[href='/?street=1'] .stars")) == "2 of 3 stars"
  first.click("Close")

  first.click("Play again")
  throw(first, 30, 44)
  throw(first, -30, 44)
  expect stars_shown(first).size == 3
}

test "another tab's hint costs its star on a made street, even in a tab that had no throw yet" {
  first = open_made(test_row)
  second = open_tab(first.address())
  await_street(second)
  throw(second, -30, 44)
  second.click("Hint")
  throw(first, -30, 44)
  throw(first, 30, 44)
  expect stars_shown(first).size == 2
  expect first.stored(:local, "layout_progress") == `{"best":{"walt-small.you.gus.mabel-medium":2}}`
}

test "another tab's hint counts only while its street stays the remembered one" {
  first = hinted_elsewhere()
  throw(first, 0, 30)
  if each(true, false) { throw(open_tab("/?street=3"), 30, 44) } else { first.click("Start over") }
  if basket(first).size == 2 { throw(first, 30, 44) }
  throw(first, -30, 44)
  expect stars_shown(first).has("No undo or hints")
}

test "a hint on the remembered street costs nothing on another" {
  other = open_muted("/?street=3")
  throw(other, 30, 44)
  _ = hinted_elsewhere()
  throw(other, 30, 59)
  expect stars_shown(other).size == 3
}
