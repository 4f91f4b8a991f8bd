import test_tabs { css, open_tab }
import ./playing { aim_of, basket, news, notes, place_of, set_aim, throw }

with test_tabs

test "the first street is drawn with its people, their throws and their wishes" {
  tab = open_tab("/")
  expect tab.count(css(".figure")) == 4 and tab.count(css(".fence")) == 3
  expect tab.texts(css(".plates b")) == ["Walt", "You", "Gus", "Mabel"]
  expect tab.texts(css(".plates .habit")) == ["28° left, 48", "48° right, 62", "22° right, 54"]
  expect tab.texts(css(".plates .note"))
    == ["Wants a small one", "2 in the basket", "Wants none", "Wants a medium one"]
}

test "a throw is passed along to someone who wants it" {
  tab = open_tab("/")
  expect basket(tab) == ["medium", "small"]
  tab.click("Throw")
  expect news(tab) == "Gus threw the medium one on. Mabel kept it."
  expect notes(tab) == ["Wants a small one", "1 in the basket", "Wants none", "Has a medium one"]
  expect basket(tab) == ["small"] and tab.count(css(".trail")) == 2
  expect tab.is_visible("Came home: 0 of 3")
}

test "the wrong size comes home, and Start over forgets it" {
  tab = open_tab("/")
  tab.click("Zucchini 2, small")
  throw(tab, 30, 44)
  expect news(tab)
    == "Gus and Mabel threw the small one on. Mabel got it a second time, and sent it home."
  expect basket(tab) == ["medium", "small"] and tab.is_visible("Came home: 1 of 3")
  tab.click("Start over")
  expect tab.is_visible("Came home: 0 of 3") and tab.count(css(".trail")) == 0
}

test "the pin shows where your throw would stop, for the size in your hand" {
  tab = open_tab("/")

  // From 450, a medium one flies 191 through the air, and skips a little after that.
  set_aim(tab, 30, 42)
  (medium, _) = place_of(tab, ".your-aim .pin")
  expect 640.0 < medium < 655.0
  tab.click("Zucchini 2, small")
  expect place_of(tab, ".your-aim .pin").0 > medium + 30.0
}

test "dragging in the street aims, and doesn't throw" {
  tab = open_tab("/")

  // Your hand is at (450, -54), and the arrow is three long for each point of strength.
  tab.point_at(css(".stage"), 450.0, -174.0)
  tab.pointer_down()
  expect aim_of(tab) == "0 40"
  tab.point_at(css(".stage"), 360.0, -174.0)
  tab.pointer_up()
  expect aim_of(tab) == "-37 50"
  tab.point_at(css(".stage"), 900.0, -300.0)
  expect aim_of(tab) == "-37 50" and basket(tab).size == 2
}

test "a second finger doesn't take over the aim, and an interrupted touch lets go" {
  tab = open_tab("/")
  tab.finger_down(css(".stage"), 450.0, -174.0)
  tab.finger_down(css(".stage"), 900.0, -300.0, finger: 2)
  expect aim_of(tab) == "0 40"
  tab.cancel_touch()
  tab.finger_down(css(".stage"), 540.0, -174.0, finger: 3)
  expect aim_of(tab) == "37 50"
}
