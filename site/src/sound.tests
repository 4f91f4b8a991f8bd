import test_tabs { open_tab, wait }
import ./playing { news }

test "Mute is remembered, and can be pressed during a trip" with test_tabs {
  tab = open_tab("/")
  expect tab.attribute("Mute", "aria-pressed") == "false"
  tab.click("Throw")
  wait(1s)
  tab.click("Mute")
  wait(8s)
  expect news(tab) == "Gus threw the medium one on. Mabel kept it."
  tab.reload()
  expect tab.attribute("Mute", "aria-pressed") == "true"
}
