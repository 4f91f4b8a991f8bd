import test_tabs { css }
import ./playing { all_stars, basket, open_muted }

with test_tabs

test "How to play names the stars, and says what Start over doesn't give back" {
  tab = open_muted("/")
  tab.click("How to play")
  expect all_stars.all(label => tab.has_text(css("dialog"), label))
  expect tab.has_text(css("dialog"), "Start over doesn't give back the star that a hint costs")
}

test "How to play says which street is remembered" {
  tab = open_muted("/")
  tab.click("How to play")
  expect tab.has_text(css("dialog"), "Only the last street that you threw on is remembered")
}

test "How to play mentions the editor" {
  tab = open_muted("/")
  tab.click("How to play")
  expect tab.has_text(css("dialog"), "Make a street. The editor says whether it can be won.")
}

test "the keys do nothing behind How to play, which lists them" {
  tab = open_muted("/")
  tab.click("How to play")
  expect tab.is_visible("Throw, or skip the trip")
  tab.press("t")
  tab.press("escape")
  expect tab.count(css("dialog")) == 0 and basket(tab) == ["medium", "small"]
}
