import test_tabs { BrowserTab, css, open_blank_tab, wait }
import ./playing { basket, open_muted, set_aim, throw }

with test_tabs

fn street_name(tab: BrowserTab) -> Text { tab.texts(css("hgroup h2")).join("") }

fn first_stars(tab: BrowserTab) -> Text {
  tab.click("Streets")
  label = tab.name_of(css("li:first-child .stars"))
  tab.click("Close")
  label
}

test "a win leads to the next street, which is where a later visit begins" {
  tab = open_muted("/")
  throw(tab, 30, 44)
  throw(tab, -30, 44)
  tab.click("Next street")
  expect street_name(tab) == "2. Hand-Me-Down Road" and basket(tab) == ["medium", "medium"]
  tab.back()
  expect street_name(tab) == "1. Welcome Lane"
  tab.visit("/")
  expect street_name(tab) == "2. Hand-Me-Down Road" and tab.address() == "/?street=2"
}

test "the best result is kept, even if you leave while the last one is in the air" {
  tab = open_muted("/?street=1")
  expect first_stars(tab) == "0 of 3 stars"
  throw(tab, 30, 44)
  set_aim(tab, -30, 44)
  tab.click("Throw")
  tab.reload()
  expect first_stars(tab) == "3 of 3 stars"

  for (angle, strength) in [(0, 30), (30, 44), (-30, 44)] { throw(tab, angle, strength) }
  expect first_stars(tab) == "3 of 3 stars"
}

test "the list shows the stars that were saved" {
  tab = open_blank_tab()
  tab.store(:local, "progress", `{"best":{"1":2,"3":3}}`)
  tab.visit("/")
  expect street_name(tab) == "2. Hand-Me-Down Road" and first_stars(tab) == "2 of 3 stars"
  tab.click("Streets")
  expect tab.is_visible("5 stars so far") and tab.count(css(".stars .earned")) == 5
}

test "picking a street in the middle of a trip leaves that trip behind" {
  tab = open_muted("/")
  tab.click("Throw")
  tab.click("Streets")
  tab.click(css("a", showing: "Old Oak Way"))
  wait(10s)
  expect street_name(tab) == "7. Old Oak Way" and basket(tab) == ["small", "giant", "medium"]
  expect tab.count(css("dialog")) == 0 and tab.count(css(".tree")) == 1 and tab.is_disabled("Undo")
}

test "an address that names no street opens the first" {
  tab = open_muted("/?street={each("0", "-3", "61", "elm", "99999999999999999999")}")
  expect street_name(tab) == "1. Welcome Lane"
}

test "the list leads out of town, to the first street there that you haven't finished" {
  tab = open_blank_tab()
  tab.store(:local, "progress", `{"best":{"13":1}}`)
  tab.visit("/")
  tab.click("Streets")
  tab.click("Go to number 14")
  expect street_name(tab) == "14. Fritter Road" and basket(tab) == ["small", "medium", "giant"]
}
