import test_tabs { BrowserTab, css, open_blank_tab, wait }
import ./editing { make_a_street, make_five_giants, save_and_play }
import ./link
import ./playing { await_street, news, open_muted, throw }
import ./samples { giant_row }

with test_tabs

test "the title doesn't run into the count of homecomings on a phone that's held sideways" {
  set_time_limit(120s)
  tab = open_muted("/")
  tab.resize(667, 375)
  expect not tab.bounding_box(css("h1")).overlaps(tab.bounding_box(css(".homecomings")))
}

// These are the parts of the page that have words on them, and that should each be in the clear.
const parts = "h1, hgroup h2, .homecomings, nav button, .sharing button, .caption, .plates li > div, .news, .basket, label, .throw, .extras button"

fn expect_in_the_clear(tab: BrowserTab, selector: Str, width: Int, at_least: Int) {
  boxes = tab.bounding_boxes(css(selector))
  expect boxes.size >= at_least
  for i, box in boxes {
    expect 0.0 <= box.x and box.x + box.width <= F64(width)
    expect (width, boxes[..i].filter(other => other.overlaps(box))) == (width, [])
  }
}

// Street 12 is the busiest, street 4 has a long name, and a made one can outdo both. Every width at
// which the styles change is a multiple of 10, and the layout is tightest just above one.
test "nothing overlaps or leaves the window, at any width" {
  set_time_limit(300s)
  tab = open_muted(each("/?street=4", "/?street=12", "{link.address(giant_row)}"))
  await_street(tab)
  for width in 321..1200 by 10 {
    tab.resize(width, 700)
    expect_in_the_clear(tab, parts, width, 19)
  }
}

// The footer is left out, since it's pinned, and the yards scroll under it.
const editor_parts = ".editor h2, .editor header > button, .name, .preview, .yards button, .yard b, .yard .portrait, .yard select, .yard small, .tall"

test "nothing in the editor overlaps or runs off the side, at any width" {
  set_time_limit(300s)
  tab = open_muted("/?street=11")
  make_a_street(tab)
  for width in 321..1200 by 20 {
    tab.resize(width, 700)
    expect_in_the_clear(tab, editor_parts, width, 50)
    expect_in_the_clear(tab, ".editor footer > *", width, 3)
    expect not tab.overflows_horizontally(css(".editor"))
    expect tab.bounding_boxes(css(".editor footer > *")).all(box => box.y + box.height <= 700.0)
  }
}

fn expect_wishes_in_the_clear(tab: BrowserTab, picture: Str) {
  expect_in_the_clear(tab, "{picture} .wish rect", 390, 5)
  frame = tab.bounding_box(css(picture))
  expect tab.bounding_boxes(css("{picture} .wish rect")).all(box => {
    frame.x <= box.x and box.x + box.width <= frame.x + frame.width
  })
}

test "a street of five giants is made and won on a phone" {
  set_time_limit(300s)
  tab = open_blank_tab()
  tab.add_touch_screen()
  tab.resize(390, 844)
  tab.store(:local, "is_muted", "true")
  tab.visit("/")
  for button in ["Streets", "Make a street"] { tab.tap(button) }
  make_five_giants(tab)
  expect tab.is_disabled("Add a yard") and tab.count(css(".yard")) == 6
  expect not tab.overflows_horizontally(css(".editor"))
  expect_wishes_in_the_clear(tab, ".preview")

  save_and_play(tab)
  wait(1s)
  expect_in_the_clear(tab, parts, 390, 19)
  expect_in_the_clear(tab, ".basket button", 390, 5)
  expect_wishes_in_the_clear(tab, ".street")
  expect not tab.overflows_horizontally(css("html"))
    and not tab.overflows_horizontally(css(".basket"))
  for keeper in ["June", "Gus", "Otto", "Hank", "Lucia"] {
    throw(tab, 30, 44)
    expect news(tab).ends_with("{keeper} kept it.")
  }
}

test "a laptop shows all of the controls of a made street, whatever its name" {
  set_time_limit(120s)
  tab = open_muted("{link.address(giant_row)}")
  await_street(tab)
  tab.resize(1366, 700)
  expect tab.is_visible("Keep this street")
  expect tab.bounding_boxes(css("button")).all(box => box.y + box.height <= 700.0)
}
