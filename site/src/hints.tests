import test_tabs { BrowserTab, becomes_true, css, wait }
import ./game { Game }
import ./routes { Reach }
import ./samples { giant_row, twin_row }
import ./town
import ./playing {
  aided_stars, basket, get_hint, news, open_made, open_muted, pick_street, stars_shown, throw,
  waste_the_giant, win_by_hints,
}

with test_tabs

// The x of each blade, from a path of the form "M619 14v-23M620 14v-26".
fn golden_spots(tab: BrowserTab) -> List<Int> {
  path = tab.attribute(css(".golden-grass"), "d") else panic("there's no golden grass")
  path.split('M').list().filter_map(blade => blade.cut(' ').0.to_int())
}

test "a hint gilds the right yard for the zucchini in your hand, and goes when you throw" {
  tab = open_muted("/")
  get_hint(tab)
  expect news(tab) == "That's the spot. Throw it!"
  expect golden_spots(tab).size > 200 and golden_spots(tab).all(x => 600 < x < 900)
  tab.click("Zucchini 2, small")
  expect news(tab) == "Put your pin on the golden grass. Aim for me"
  expect golden_spots(tab).all(x => x < 300)
  throw(tab, -30, 44)
  expect tab.count(css(".golden-grass")) == 0
  throw(tab, 30, 44)
  expect stars_shown(tab) == aided_stars
}

// The page surveys a street a little at a time, and Reach.of does it all at once.
test "the golden grass is on every spot that a whole search finds, and on no other" {
  set_time_limit(120s)
  number = each(1, 12, 52)
  tab = open_muted("/?street={number}")
  get_hint(tab)
  plan = town.street_at(number)
  found = Reach.of(plan, routes.angles).good_trips(Game(plan), 0)
  expect golden_spots(tab).sorted() == found.map(good => Int(good.legs[0].to.x)).sorted()
}

test "following the hints wins every handmade street, and the first and last of the rest" {
  set_time_limit(300s)
  tab = open_muted("/?street={each([1, 2, 3, 4, 5, 6, 7, 8, 9, 10, 11, 12, 13, 60])}")
  win_by_hints(tab)
  expect tab.is_visible("Came home: 0 of 3")
}

test "the page says when no route is left, and not before" {
  tab = open_muted("/")
  throw(tab, -30, 44)
  wait(3s)
  expect not tab.is_visible("No route left")

  tab.visit("/?street=3")
  waste_the_giant(tab)
  expect becomes_true(3s, () => tab.is_visible("No route left"))
  tab.click("Undo the last throw")
  expect not tab.is_visible("No route left") and basket(tab) == ["small", "giant"]
}

test "a hint recommends nothing once no route is left, even for a size that could be delivered" {
  tab = open_muted("/?street=3")
  waste_the_giant(tab)
  tab.click("Zucchini 1, small")
  get_hint(tab)
  expect tab.is_visible("No route left") and tab.count(css(".golden-grass")) == 0

  tab.click("Undo the last throw")
  tab.click("Zucchini 1, small")
  get_hint(tab)
  expect tab.count(css(".golden-grass")) == 1
}

test "Hint is on again once Undo has brought a route back" {
  tab = open_muted("/?street=3")
  waste_the_giant(tab)
  expect becomes_true(3s, () => tab.is_visible("No route left"))
  tab.click("Undo")
  expect tab.is_enabled("Hint")
  get_hint(tab)
  expect tab.count(css(".golden-grass")) == 1
}

test "a hint that's still being worked out doesn't follow you to another street" {
  tab = open_muted("/")
  tab.click("Hint")
  pick_street(tab, "Marrow Mews")
  wait(3s)
  expect tab.count(css(".golden-grass")) == 0
  tab.click("Zucchini 2, giant")
  get_hint(tab)
  expect golden_spots(tab).all(x => 400 < x < 600)
}

test "following the hints wins a street of five giants" {
  set_time_limit(120s)
  tab = open_made(giant_row)
  expect basket(tab).size == 5
  win_by_hints(tab)
  expect stars_shown(tab) == aided_stars
}

test "one twin can open the way for the other, or leave it no route" {
  tab = open_made(twin_row)
  throw(tab, 31, 60)
  throw(tab, 31, 60)
  expect tab.is_visible("Not a zucchini left!")

  tab.click("Start over")
  throw(tab, 30, 47)
  expect news(tab) == "You threw the medium one. June kept it."
  throw(tab, 30, 47)
  expect news(tab) == "June threw the medium one on. June got it a second time, and sent it home."
  expect becomes_true(3s, () => tab.is_visible("No route left"))
}
