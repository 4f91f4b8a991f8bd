import test_tabs { BoundingBox, BrowserTab, css, open_blank_tab, wait }
import ./town
import ./playing {
  basket, open_muted, pick_street, set_aim, stars_on_every_street, street_name, throw,
  win_first_street,
}

with test_tabs

fn link_to(number: Int) -> Text { "dialog li a[href='/?street={number}']" }

fn first_stars(tab: BrowserTab) -> Text {
  tab.click("Streets")
  label = tab.name_of(css("{link_to(1)} .stars"))
  tab.click("Close")
  label
}

test "the best result is kept, even if you leave while the last one is in the air" {
  tab = open_muted("/?street=1")
  expect first_stars(tab) == "0 of 3 stars"
  throw(tab, 30, 44)
  set_aim(tab, -30, 44)
  tab.click("Throw")
  tab.reload()
  expect first_stars(tab) == "3 of 3 stars"

  throw(tab, 0, 30)
  win_first_street(tab)
  expect first_stars(tab) == "3 of 3 stars"
}

test "the list shows the stars that were saved" {
  tab = open_blank_tab()
  tab.store(:local, "progress", `{"best":{"1":2,"3":3}}`)
  tab.visit("/")
  expect street_name(tab) == "2. Hand-Me-Down Road" and first_stars(tab) == "2 of 3 stars"
  tab.click("Streets")
  expect tab.is_visible("5 stars so far") and tab.count(css(".stars .earned")) == 5
}

test "picking a street in the middle of a trip leaves that trip behind" {
  tab = open_muted("/")
  tab.click("Throw")
  pick_street(tab, "Old Oak Way")
  wait(10s)
  expect street_name(tab) == "7. Old Oak Way" and basket(tab) == ["small", "giant", "medium"]
  expect tab.count(css("dialog")) == 0 and tab.count(css(".tree")) == 1 and tab.is_disabled("Undo")
}

test "the list leads out of town, to the first street there that you haven't finished" {
  tab = open_blank_tab()
  tab.store(:local, "progress", `{"best":{"13":1}}`)
  tab.visit("/")
  tab.click("Streets")
  tab.click("Go to number 14")
  expect street_name(tab) == "14. Fritter Road" and basket(tab) == ["small", "medium", "giant"]
}

test "the list has all 60 streets with their stars, and opens any of them" {
  tab = open_blank_tab()
  tab.store(:local, "progress", `{"best":{"1":3,"13":2,"60":1}}`)
  tab.visit("/")
  tab.click("Streets")
  expect tab.count(css("dialog li")) == 60 and tab.is_visible("6 stars so far")
  expect tab.count(css(".stars .earned")) == 6
  for (number, title, stars) in [(13, "13. Compost Lane", 2), (60, "60. Trowel Loop", 1)] {
    expect tab.texts(css("{link_to(number)} b")) == [title]
    expect tab.name_of(css("{link_to(number)} .stars")) == "{stars} of 3 stars"
    expect tab.count(css("{link_to(number)} .earned")) == stars
  }

  tab.click(css("a", showing: "37. Wheelbarrow Lane"))
  expect tab.count(css("dialog")) == 0 and street_name(tab) == "37. Wheelbarrow Lane"
}

test "the streets are in order with their faces, and those out of town have their own heading" {
  tab = open_muted("/")
  tab.click("Streets")
  titles = tab.texts(css("dialog li b"))
  for number in 1..=60 {
    listing = town.listing_at(number)
    expect titles[number - 1] == "{number}. {listing.name}"
    expect tab.count(css("{link_to(number)} .portrait")) == listing.owners.size
  }

  expect tab.texts(css("dialog h3")) == ["My streets", "In town", "Out of town"]
  expect tab.texts(css("dialog h3 ~ h3 ~ ol b")) == titles[12..].list()
}

fn is_inside(inner: BoundingBox, outer: BoundingBox) -> Bool {
  outer.x <= inner.x
    and inner.x + inner.width <= outer.x + outer.width
    and outer.y <= inner.y
    and inner.y + inner.height <= outer.y + outer.height
}

fn expect_header_in_view(tab: BrowserTab, width: Int, height: Int) {
  list = tab.bounding_box(css("dialog"))
  expect is_inside(list, BoundingBox { x: 0.0, y: 0.0, width: F64(width), height: F64(height) })
  expect is_inside(tab.bounding_box("Close"), list)
  expect is_inside(tab.bounding_box(css("dialog header span", text: "180 stars so far")), list)
  expect not tab.overflows_horizontally(css("dialog"))
}

test "the list opens at the street that you're on, and keeps Close and the total in view" {
  set_time_limit(120s)
  (width, height) = each((390, 844), (1280, 800), (320, 568), (667, 375))
  tab = open_blank_tab()
  tab.resize(width, height)
  tab.store(:local, "progress", stars_on_every_street(3))

  for (number, title) in [
    (60, "60. Trowel Loop"),
    (37, "37. Wheelbarrow Lane"),
    (1, "1. Welcome Lane"),
  ] {
    tab.visit("/?street={number}")
    tab.click("Streets")
    expect tab.texts(css("dialog [aria-current=page] b")) == [title]
    marked = tab.bounding_box(css(link_to(number)))
    expect is_inside(marked, tab.bounding_box(css("dialog")))
    expect not marked.overlaps(tab.bounding_box(css("dialog header")))
    expect_header_in_view(tab, width, height)
  }

  before = tab.bounding_box(css(link_to(1)))
  tab.scroll_by(css("dialog"), 0.0, 600.0)
  expect tab.bounding_box(css(link_to(1))).y < before.y - 500.0
  expect_header_in_view(tab, width, height)
  tab.click("Close")
  expect tab.count(css("dialog")) == 0
}
