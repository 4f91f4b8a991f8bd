import test_tabs { css }
import ./playing { open_muted }

with test_tabs

test "the title doesn't run into the count of homecomings on a phone that's held sideways" {
  set_time_limit(120s)
  tab = open_muted("/")
  tab.resize(667, 375)
  expect not tab.bounding_box(css("h1")).overlaps(tab.bounding_box(css(".homecomings")))
}
