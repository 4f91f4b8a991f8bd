import test_tabs { css }
import ./playing { open_muted }

with test_tabs

test "the title doesn't run into the count of homecomings on a phone that's held sideways" {
  set_time_limit(120s)
  tab = open_muted("/")
  tab.resize(667, 375)
  expect not tab.bounding_box(css("h1")).overlaps(tab.bounding_box(css(".homecomings")))
}

// These are the parts of the page that have words on them, and that should each be in the clear.
const parts = "h1, hgroup h2, .homecomings, nav button, .caption, .plates li > div, .news, .basket, label, .throw, .extras button"

// Street 12 is the busiest, and street 4 has a long name. Every width at which the styles change is
// a multiple of 10, and the layout is tightest just above one.
test "nothing overlaps or leaves the window, at any width" {
  set_time_limit(300s)
  tab = open_muted("/?street={each(4, 12)}")
  for width in 321..1200 by 10 {
    tab.resize(width, 700)
    boxes = tab.bounding_boxes(css(parts))
    expect boxes.size >= 19
    for i, box in boxes {
      expect 0.0 <= box.x and box.x + box.width <= F64(width)
      expect (width, boxes[..i].filter(other => other.overlaps(box))) == (width, [])
    }
  }
}
