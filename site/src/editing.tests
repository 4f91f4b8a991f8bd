// What the editor's tests have in common.
import test_tabs { BrowserTab, becomes_true, css }

pub const can_be_won = "This street can be won"
pub const working = "Working out whether it can be won…"

pub fn make_a_street(tab: BrowserTab) {
  tab.click("Streets")
  tab.click("Make a street")
}

pub fn edit_street(tab: BrowserTab, name: Str) {
  tab.click("Streets")
  tab.click("Edit {name}")
}

pub fn set_yard(tab: BrowserTab, number: Int, owner: Str, wish: Str? = none) {
  tab.type("Owner of yard {number}", owner)
  if wish is some(size) { tab.type("Wish in yard {number}", size) }
}

// What the editor says, once it has worked that out.
pub fn findings(tab: BrowserTab) -> List<Text> {
  expect becomes_true(10s, () => not tab.is_visible(working))
  tab.texts(css(".findings p"))
}

pub fn save_and_play(tab: BrowserTab) {
  expect findings(tab) == [can_be_won]
  tab.click("Save and play")
  expect tab.count(css("dialog")) == 0
}

// Each yard's owner and wish, as in "walt small".
pub fn yards_shown(tab: BrowserTab) -> List<Text> {
  List.filled_by(tab.count(css(".yard")), i => {
    owner = tab.value("Owner of yard {i + 1}")
    if owner == "you" { owner } else { "{owner} {tab.value("Wish in yard {i + 1}")}" }
  })
}

// This starts from a copy of street 1.
pub fn make_five_giants(tab: BrowserTab) {
  for _ in 0..2 { tab.click("Add a yard") }
  set_yard(tab, 1, "You")
  for i, owner in ["June", "Gus", "Otto", "Lucia", "Hank"] {
    set_yard(tab, i + 2, owner, wish: "Wants a giant")
  }
}
