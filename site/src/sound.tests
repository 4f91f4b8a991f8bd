import test_tabs { open_tab, wait }
import ./playing { news }

test "Mute is remembered, and can be pressed during a trip" with test_tabs {
  set_time_limit(120s)
  tab = open_tab("/")
  expect tab.attribute("Mute", "aria-pressed") == "false"
  tab.click("Throw")
  wait(1s)
  tab.click("Mute")
  wait(8s)
  expect news(tab) == "Gus threw the medium one on. Mabel kept it."
  tab.reload()
  expect tab.attribute("Mute", "aria-pressed") == "true"
}

test "a trip that's heard to its end leaves the page working" with test_tabs {
  set_time_limit(120s)
  tab = open_tab("/")
  tab.set_frame_rate(10)
  tab.click("Zucchini 2, small")
  tab.click("Throw")
  wait(15s)
  expect tab.is_visible("Came home: 1 of 3")
  tab.click("Zucchini 1, medium")
  tab.click("Throw")
  wait(8s)
  expect news(tab) == "Gus threw the medium one on. Mabel kept it."
}
