import test_tabs { css, wait }
import ./playing { aim_of, basket, news, open_muted, set_aim }

with test_tabs

test "a street can be played from the keyboard" {
  tab = open_muted("/")
  peek = tab.value("Peek along the street").to_int() else panic("it has no number")
  for key in ["d", "d", "a", "w", "w", "w", "s", "e", "e", "q"] { tab.press(key) }
  expect aim_of(tab) == "31 46" and tab.value("Peek along the street") == "{peek + 10}"
  tab.press("n")
  expect tab.texts(css(".basket [aria-pressed=true]")) == ["small"]
  for key in ["n", "t", "t"] { tab.press(key) }
  expect news(tab) == "Gus threw the medium one on. Mabel kept it."
  tab.press("u")
  expect basket(tab) == ["medium", "small"]
  for key in ["t", "r", "h"] { tab.press(key) }
  wait(2s)
  expect news(tab) == "That's the spot. Throw it!"
}

test "the keys can't take your aim past its limits" {
  tab = open_muted("/")
  set_aim(tab, 75, 60)
  for key in ["d", "w"] { tab.press(key) }
  expect aim_of(tab) == "75 60"
}

test "holding T throws only one" {
  tab = open_muted("/")
  tab.key_down("t")
  for _ in 0..5 { tab.key_repeat("t") }
  wait(10s)
  expect basket(tab) == ["small"] and tab.is_visible("Came home: 0 of 3")
}
