// What the page tests have in common.
import test_tabs { BrowserTab, becomes_true, css, open_blank_tab, open_tab }
import ./design { Design }
import ./link

pub const picked_up = "Picked up where you left off."
pub const checking = "Checking that this street can be won…"

pub const all_stars: List<Text> = ["Emptied the basket", "Nothing came home", "No undo or hints"]
pub const aided_stars: List<Text> = ["Emptied the basket", "Nothing came home"]

// The simulated browser has no sound, so a muted page is much quicker to test. `saved` is a key
// and its text, which are in storage before the page loads.
pub fn open_muted(address: Str, saved: (Str, Str)? = none) -> BrowserTab {
  tab = open_blank_tab()
  tab.store(:local, "is_muted", "true")
  if saved is some((key, text)) { tab.store(:local, key, text) }
  tab.visit(address)
  tab
}

// The simulated browser loads a page again on Back, as a real one seldom does. Asking about the
// layout moves the test to Chromium, which has a back/forward cache.
pub fn open_in_chromium(address: Str) -> BrowserTab {
  tab = open_muted(address)
  expect tab.bounding_box(css("main")).width > 0.0
  tab
}

pub fn set_aim(tab: BrowserTab, angle: Int, strength: Int) {
  tab.type("Angle", "{angle}")
  tab.type("Strength", "{strength}")
}

pub fn throw_as_aimed(tab: BrowserTab) {
  tab.click("Throw")
  tab.click("Skip")
}

pub fn throw(tab: BrowserTab, angle: Int, strength: Int) {
  set_aim(tab, angle, strength)
  throw_as_aimed(tab)
}

pub fn win_first_street(tab: BrowserTab) {
  throw(tab, 30, 44)
  throw(tab, -30, 44)
}

// On street 3, June is the only one within reach of the giant, so wasting her leaves no route.
pub fn waste_the_giant(tab: BrowserTab) {
  tab.click("Zucchini 2, giant")
  throw(tab, 25, 50)
}

pub fn get_hint(tab: BrowserTab) {
  tab.click("Hint")
  expect becomes_true(5s, () => news(tab) != "Thinking it over…")
}

// Each throw has to be kept, so there's one for each zucchini.
pub fn win_by_hints(tab: BrowserTab) {
  for _ in basket(tab) {
    // "Aim for me" is only offered while the pin is off the golden grass.
    set_aim(tab, 0, 25)
    get_hint(tab)
    tab.click("Aim for me")
    throw_as_aimed(tab)
  }

  expect tab.is_visible("Not a zucchini left!")
}

pub fn street_name(tab: BrowserTab) -> Text { tab.texts(css("hgroup h2")).join("") }
pub fn aim_of(tab: BrowserTab) -> Text { "{tab.value("Angle")} {tab.value("Strength")}" }
pub fn news(tab: BrowserTab) -> Text { tab.texts(css(".news")).join(" ") }
pub fn basket(tab: BrowserTab) -> List<Text> { tab.texts(css(".basket button")) }
pub fn stars_shown(tab: BrowserTab) -> List<Text> { tab.texts(css(".verdict .earned")) }
pub fn notes(tab: BrowserTab) -> List<Text> { tab.texts(css(".plates .note")) }

// Where an element is, from a transform that begins "translate(X Y)".
pub fn place_of(tab: BrowserTab, selector: Str) -> (F64, F64) {
  transform = tab.attribute(css(selector), "transform") else panic("it has no transform")
  (inside, _) = (transform.strip_prefix("translate(") else "").cut(')')
  (x, y) = inside.cut(' ')
  (x.to_float() else panic("it has no x"), -((y else "0").to_float() else panic("it has no y")))
}

pub fn pick_street(tab: BrowserTab, name: Str) {
  tab.click("Streets")
  tab.click(css("a", showing: name))
}

// Waits until a made street's link has been checked.
pub fn await_street(tab: BrowserTab) {
  expect becomes_true(10s, () => not tab.is_visible(checking))
}

pub fn open_made(made: Design) -> BrowserTab {
  tab = open_muted("{link.address(made)}")
  await_street(tab)
  tab
}

// A new tab at the bare address, which shares the others' storage.
pub fn open_bare() -> BrowserTab {
  tab = open_tab("/")
  await_street(tab)
  tab
}

pub fn everything_saved(tab: BrowserTab) -> List<(Text, Text?)> {
  tab.stored_keys(:local).map(key => (key, tab.stored(:local, key)))
}

// Each of My streets, as in "Test Row, 3 of 3 stars". The list has to be open.
pub fn listed(tab: BrowserTab) -> List<Text> {
  names = tab.texts(css(".mine li b"))
  List.filled_by(names.size, i => {
    "{names[i]}, {tab.name_of(css(".mine li:nth-of-type({i + 1}) .stars"))}"
  })
}

pub fn look_at_list(tab: BrowserTab) -> List<Text> {
  tab.click("Streets")
  found = listed(tab)
  tab.click("Close")
  found
}

// The text under the key `progress` when each of the 60 has this many stars.
pub fn stars_on_every_street(count: Int) -> Text {
  best = List.filled_by(60, i => "\"{i + 1}\":{count}").join(",")
  "\{\"best\":\{{best}}}"
}

// Saves a street as another tab would.
pub fn store_street(tab: BrowserTab, made: Design, rank: Int) {
  tab.store(:local, "my_street/{link.write(made)}", "{rank}")
}

pub fn delete_street(tab: BrowserTab, name: Str) {
  tab.click("Delete {name}")
  tab.click(css("dialog.confirm button", text: "Delete"))
}
