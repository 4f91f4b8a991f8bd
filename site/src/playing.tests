// What the page tests have in common.
import test_tabs { BrowserTab, css, open_blank_tab }

// The simulated browser has no sound, so a muted page is much quicker to test.
pub fn open_muted(address: Str) -> BrowserTab {
  tab = open_blank_tab()
  tab.store(:local, "is_muted", "true")
  tab.visit(address)
  tab
}

pub fn set_aim(tab: BrowserTab, angle: Int, strength: Int) {
  tab.type("Angle", "{angle}")
  tab.type("Strength", "{strength}")
}

pub fn throw(tab: BrowserTab, angle: Int, strength: Int) {
  set_aim(tab, angle, strength)
  tab.click("Throw")
  tab.click("Skip")
}

pub fn aim_of(tab: BrowserTab) -> Text { "{tab.value("Angle")} {tab.value("Strength")}" }
pub fn news(tab: BrowserTab) -> Text { tab.texts(css(".news")).join(" ") }
pub fn basket(tab: BrowserTab) -> List<Text> { tab.texts(css(".basket button")) }
pub fn notes(tab: BrowserTab) -> List<Text> { tab.texts(css(".plates .note")) }

// Where an element is, from a transform that begins "translate(X Y)".
pub fn place_of(tab: BrowserTab, selector: Str) -> (F64, F64) {
  transform = tab.attribute(css(selector), "transform") else panic("it has no transform")
  (inside, _) = (transform.strip_prefix("translate(") else "").cut(')')
  (x, y) = inside.cut(' ')
  (x.to_float() else panic("it has no x"), -((y else "0").to_float() else panic("it has no y")))
}
