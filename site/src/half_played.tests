import test_tabs { BrowserTab, css, open_tab, role, wait }
import ./link
import ./playing {
  aided_stars, aim_of, await_street, basket, everything_saved, look_at_list, news, notes, open_bare,
  open_made, open_muted, pick_street, picked_up, set_aim, stars_shown, store_street, street_name,
  throw, waste_the_giant,
}
import ./samples { fenced_row, giant_row, test_row, trampoline_link, twin_row, w_code }
import ./town
import ./design

with test_tabs

fn expect_afresh(tab: BrowserTab, number: town.StreetNumber) {
  plan = town.street_at(number)
  expect basket(tab) == plan.crop.map(heft => "{heft.name}") and news(tab) == plan.advice
  expect tab.is_visible("Came home: 0 of 3") and tab.is_disabled("Undo")
}

test "a reload picks up the street, which can still earn three stars, and a win forgets it" {
  tab = open_muted("/?street=1")
  throw(tab, 30, 44)
  set_aim(tab, 5, 50)
  tab.reload()
  expect notes(tab)[3] == "Has a medium" and basket(tab) == ["small"] and aim_of(tab) == "30 44"
  expect news(tab) == "{picked_up} Gus threw the medium one on. Mabel kept it."
  throw(tab, -30, 44)
  expect stars_shown(tab).size == 3 and news(tab) == "You threw the small one. Walt kept it."

  tab.reload()
  expect_afresh(tab, 1)
  tab.click("Streets")
  expect tab.name_of(css("a[href='/?street=1'] .stars")) == "3 of 3 stars"
}

test "Undo takes back throws from before a reload, and undoing them all forgets the street" {
  tab = open_muted("/?street=1")
  throw(tab, 30, 44)
  throw(tab, 0, 30)
  tab.reload()
  expect tab.is_visible("Came home: 1 of 3") and aim_of(tab) == "0 30"
  tab.click("Undo")
  expect tab.is_visible("Came home: 0 of 3")
  expect news(tab) == "Gus threw the medium one on. Mabel kept it."
  tab.click("Undo")
  expect basket(tab) == ["medium", "small"]
  tab.reload()
  expect_afresh(tab, 1)
}

test "only a throw on another street replaces the one that's remembered" {
  tab = open_muted("/?street=1")
  throw(tab, 30, 44)
  pick_street(tab, "Marrow Mews")
  expect_afresh(tab, 3)
  for button in ["Hint", "Start over"] { tab.click(button) }
  tab.back()
  expect notes(tab)[3] == "Has a medium" and news(tab).starts_with(picked_up)

  pick_street(tab, "Marrow Mews")
  throw(tab, 30, 44)
  pick_street(tab, "Welcome Lane")
  expect_afresh(tab, 1)
  pick_street(tab, "Marrow Mews")
  expect basket(tab) == ["giant"]
}

test "a lost street comes back with its card, and Try again forgets it" {
  tab = open_muted("/?street=1")
  for _ in 0..3 { throw(tab, 0, 30) }
  tab.reload()
  expect tab.is_visible("It's zucchini for dinner")

  // Hint is grayed out, so there's nothing new to say.
  tab.press("h")
  expect news(tab).starts_with(picked_up)
  tab.click("Try again")
  expect_afresh(tab, 1)
  tab.reload()
  expect_afresh(tab, 1)
}

test "neighbors remember what they've seen, and a street with no route left still says so" {
  tab = open_muted("/?street=3")
  waste_the_giant(tab)
  seen = tab.texts(css(".plates .habit"))
  tab.reload()
  wait(3s)
  expect seen.has("has seen it") and tab.texts(css(".plates .habit")) == seen
  expect tab.is_visible("No route left")
}

fn expect_only_the_giant_left(tab: BrowserTab) {
  expect street_name(tab) == "3. Marrow Mews" and basket(tab) == ["giant"]
  expect tab.has_text(css(".plates li", showing: "Lucia"), "Has a small")
  expect news(tab).starts_with(picked_up) and not tab.is_visible("Skip")
}

test "a throw that you left in the air stands, and the bare address opens it until it's won" {
  first = open_muted("/?street=3")
  set_aim(first, 30, 44)
  first.click("Throw")
  expect first.is_visible("Skip")
  first.reload()
  expect_only_the_giant_left(first)
  first.close()

  tab = open_bare()
  expect_only_the_giant_left(tab)
  expect tab.address() == "/?street=3"
  throw(tab, 30, 59)
  expect news(tab).ends_with("Gus kept it.")
  tab.visit("/")
  expect street_name(tab) == "1. Welcome Lane"
}

test "the bare address opens a link's street, which doesn't join My streets" {
  tab = open_muted(trampoline_link)
  await_street(tab)
  throw(tab, -30, 44)
  tab.visit("/")
  await_street(tab)
  expect street_name(tab) == "Test Row" and notes(tab)[0] == "Has a small"
  expect look_at_list(tab) == []
  throw(tab, 30, 59)
  expect stars_shown(tab).size == 3
}

test "a made street under another name is another street" {
  tab = open_made(twin_row)
  throw(tab, 31, 60)
  tab.visit("{link.address(design.Design { ..twin_row, name: "Other Row" })}")
  await_street(tab)
  expect basket(tab) == ["medium", "medium"]
  tab.visit("/")
  await_street(tab)
  expect street_name(tab) == "Twin Row" and basket(tab) == ["medium"]
}

test "the last tab to throw is remembered, and the other's screen stays as it was" {
  (first, second) = (open_muted("/?street=1"), open_tab("/?street=3"))
  throw(first, 30, 44)
  throw(second, 30, 44)
  expect notes(first)[3] == "Has a medium" and basket(first) == ["small"]
  expect_only_the_giant_left(open_bare())

  for button in ["Hint", "Undo", "Start over"] { first.click(button) }
  third = open_bare()
  expect_only_the_giant_left(third)
  throw(third, 30, 59)
  expect stars_shown(third).size == 3 and basket(second) == ["giant"]
}

test "a throw that wins one street replaces another tab's street, and leaves none" {
  (first, second) = (open_muted("/?street=1"), open_tab("/?street=3"))
  throw(first, 30, 44)
  throw(second, 30, 44)
  throw(first, -30, 44)
  expect street_name(open_bare()) == "2. Hand-Me-Down Road"
}

test "a tab that's behind on the same street doesn't take back the other's throws" {
  behind = open_muted("/?street=1")
  throw(behind, 30, 44)
  ahead = open_bare()
  throw(ahead, 0, 30)
  behind.click(each("Hint", "Undo", "Start over"))
  expect behind.is_visible("Came home: 0 of 3")
  ahead.reload()
  expect basket(ahead) == ["small"] and ahead.is_visible("Came home: 1 of 3")
}

// The form in which a game is saved. Each throw is a zucchini's number, an angle and a strength.
fn saved_game(street: Str, throws: [(Int, Int, Int)]) -> Text {
  each_throw = throws.map(((number, angle, strength)) => {
    "\{\"number\":{number},\"aim\":\{\"angle\":{angle},\"strength\":{strength}}}"
  })

  "\{\"street\":{street},\"throws\":[{each_throw.join(",")}],\"was_hinted\":true,\"was_undone\":false}"
}

const first_street = `{"numbered":1}`

fn made_street(code: Str) -> Text { "\{\"made\":\"{code}\"}" }

test "a game that was saved on another day is picked up" {
  tab = open_muted("/?street=3")
  tab.store(:local, "half_played", saved_game(first_street, [(0, 30, 44), (1, 0, 30)]))
  tab.visit("/")
  expect street_name(tab) == "1. Welcome Lane" and basket(tab) == ["small"]
  expect tab.is_visible("Came home: 1 of 3")
}

test "a game that can't be read opens afresh, with no message, and leaves no trace in the next" {
  set_time_limit(120s)
  damaged = each(
    "",
    "null",
    saved_game(first_street, [(0, 30, 44)])[..40].text(),
    saved_game(first_street, []),
    saved_game(first_street, [(2, 30, 44)]),
    saved_game(first_street, [(0, 99, 44)]),
    saved_game(first_street, [(0, 30, 61)]),
    saved_game(first_street, [(0, 30, 44), (0, 30, 44)]),
    saved_game(first_street, [(0, 30, 44), (1, -30, 44)]),
    saved_game(`{"numbered":61}`, [(0, 30, 44)]),
    saved_game(made_street("1.41.walt-small"), [(0, -30, 44)]),
    saved_game(made_street(link.write(fenced_row)), [(0, -30, 44)]),
  )

  tab = open_muted("/?street=3")
  tab.store(:local, "half_played", damaged)
  tab.visit(each("/", "/?street=1"))
  await_street(tab)
  expect_afresh(tab, 1)
  expect tab.texts(role(:alert)).all(text => text.is_blank())
  expect tab.stored(:local, "progress") is none

  throw(tab, 30, 44)
  tab.reload()
  throw(tab, -30, 44)
  expect stars_shown(tab).size == 3
}

test "if the browser won't save, the game plays on, and no older one is picked up in its place" {
  tab = open_muted("/?street=1")
  throw(tab, 30, 44)
  tab.set_storage_full(true)
  throw(tab, 0, 30)
  expect tab.is_visible("Came home: 1 of 3") and basket(tab) == ["small"]
  expect tab.texts(role(:alert)).all(text => text.is_blank())
  tab.click("Undo")
  expect tab.is_visible("Came home: 0 of 3")
  tab.reload()
  expect_afresh(tab, 1)
}

test "remembering and forgetting a game leave the stars and My streets as they were" {
  tab = open_made(test_row)
  store_street(tab, test_row, 1)
  tab.store(:local, "progress", `{"best":{"1":2}}`)
  tab.store(:local, "layout_progress", `{"best":{"walt-small.you.gus.mabel-medium":1}}`)
  before = everything_saved(tab)
  throw(tab, -30, 44)
  tab.visit("/?street=1")
  throw(tab, 30, 44)
  tab.click("Hint")
  tab.reload()
  expect everything_saved(tab).filter(((name, _)) => name != key) == before
  tab.click(each("Undo", "Start over"))
  expect everything_saved(tab) == before
}

test "the longest game that there can be is picked up, and undone to its start" {
  set_time_limit(120s)
  tab = open_made(giant_row)
  for _ in 0..4 { throw(tab, 30, 44) }
  for _ in 0..3 { throw(tab, 0, 25) }
  left = notes(tab)
  tab.visit("/")
  await_street(tab)
  expect notes(tab) == left and basket(tab) == ["giant"]
  expect tab.is_visible("It's zucchini for dinner")
  for _ in 0..7 { tab.click("Undo") }
  expect basket(tab).size == 5 and tab.is_disabled("Undo") and tab.stored(:local, key) is none
}

test "a reload picks up a made street, and Back opens it afresh after a throw elsewhere" {
  tab = open_made(test_row)
  throw(tab, -30, 44)
  tab.reload()
  await_street(tab)
  expect basket(tab) == ["medium"]

  tab.click("Hint")
  pick_street(tab, "Marrow Mews")
  throw(tab, 30, 44)
  tab.back()
  await_street(tab)
  expect street_name(tab) == "Test Row" and basket(tab) == ["small", "medium"]
  throw(tab, -30, 44)
  throw(tab, 30, 44)
  expect stars_shown(tab).size == 3
}

test "a made street's game is read and written in the form that older versions saved" {
  saved = `{"street":{"made":"1.57.you.june-medium.mabel-medium.end"},"throws":[{"number":0,"aim":{"angle":31,"strength":60}}],"was_hinted":false,"was_undone":true}`
  tab = open_muted("/", saved: ("half_played", saved))
  await_street(tab)
  expect tab.address() == "/?made={w_code}" and basket(tab) == ["medium"]
  expect news(tab) == "{picked_up} You threw the medium one. June kept it."
  throw(tab, 31, 60)
  expect stars_shown(tab) == aided_stars
  expect tab.texts(css(".verdict li:not(.earned)")) == ["Missed: No undo or hints"]

  tab.click("Play again")
  expect tab.stored(:local, "half_played") is none
  throw(tab, 31, 60)
  tab.click("Undo")
  throw(tab, 31, 60)
  expect tab.stored(:local, "half_played") == saved
}
