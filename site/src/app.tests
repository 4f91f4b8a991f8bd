import test_tabs { BrowserTab, becomes_true, css, open_tab, wait }
import ./playing { aim_of, basket, news, notes, open_muted, place_of, set_aim, throw }

with test_tabs

test "the first street is drawn with its people, their throws and their wishes" {
  tab = open_muted("/")
  expect tab.count(css(".figure")) == 4 and tab.count(css(".fence")) == 3
  expect tab.texts(css(".plates b")) == ["Walt", "You", "Gus", "Mabel"]
  expect tab.texts(css(".plates .habit")) == ["28° left, 48", "48° right, 62", "22° right, 54"]
  expect tab.texts(css(".plates .note"))
    == ["Wants a small", "2 in the basket", "Wants none", "Wants a medium"]
}

test "a throw is passed along to someone who wants it" {
  tab = open_muted("/")
  expect basket(tab) == ["medium", "small"]
  tab.click("Throw")
  wait(10s)
  expect news(tab) == "Gus threw the medium one on. Mabel kept it."
  expect notes(tab) == ["Wants a small", "1 in the basket", "Wants none", "Has a medium"]
  expect basket(tab) == ["small"] and tab.count(css(".trail")) == 2
  expect tab.is_visible("Came home: 0 of 3")
}

test "the wrong size comes home, and Start over forgets it" {
  tab = open_muted("/")
  tab.click("Zucchini 2, small")
  throw(tab, 30, 44)
  expect news(tab)
    == "Gus and Mabel threw the small one on. Mabel got it a second time, and sent it home."
  expect basket(tab) == ["medium", "small"] and tab.is_visible("Came home: 1 of 3")
  tab.click("Start over")
  expect tab.is_visible("Came home: 0 of 3") and tab.count(css(".trail")) == 0
}

test "the pin shows where your throw would stop, for the size in your hand" {
  tab = open_muted("/")

  // From 450, a medium one flies 191 through the air, and skips a little after that.
  set_aim(tab, 30, 42)
  (medium, _) = place_of(tab, ".your-aim .pin")
  expect 640.0 < medium < 655.0
  tab.click("Zucchini 2, small")
  expect place_of(tab, ".your-aim .pin").0 > medium + 30.0
}

test "dragging in the street aims, and doesn't throw" {
  set_time_limit(120s)
  tab = open_muted("/")

  // Your hand is at (450, -54), and the arrow is three long for each point of strength.
  tab.point_at(css(".street"), 450.0, -174.0)
  tab.pointer_down()
  expect aim_of(tab) == "0 40"
  tab.point_at(css(".street"), 360.0, -174.0)
  tab.pointer_up()
  expect aim_of(tab) == "-37 50"
  tab.point_at(css(".street"), 900.0, -300.0)
  expect aim_of(tab) == "-37 50" and basket(tab).size == 2
}

test "a second finger doesn't take over the aim, and an interrupted touch lets go" {
  set_time_limit(120s)
  tab = open_muted("/")
  tab.finger_down(css(".street"), 450.0, -174.0)
  tab.finger_down(css(".street"), 900.0, -300.0, finger: 2)
  expect aim_of(tab) == "0 40"
  tab.cancel_touch()
  tab.finger_down(css(".street"), 540.0, -174.0, finger: 3)
  expect aim_of(tab) == "37 50"
}

test "a trip is played back, and the page doesn't give away how it ends" {
  set_time_limit(120s)
  tab = open_muted("/")
  tab.click("Throw")
  expect becomes_true(3s, () => tab.is_visible("Fastball!"))
  expect 600.0 < place_of(tab, ".traveler").0 < 900.0
  expect notes(tab) == ["Wants a small", "1 in the basket", "Wants none", "Wants a medium"]
  expect becomes_true(3s, () => tab.is_visible("Lovely, for my chutney!"))
  expect place_of(tab, ".traveler").0 > 900.0 and news(tab) == "There it goes…"
  wait(2s)
  expect tab.count(css(".wish.small")) == 1 and tab.count(css(".wish")) == 1
  expect tab.count(css(".heart")) == 1 and place_of(tab, ".traveler") == (450.0, 54.0)
}

test "the picture always has every zucchini, once" {
  set_time_limit(120s)
  tab = open_muted("/")
  tab.set_frame_rate(10)
  always(
    () => tab.count(css(".street .zucchini")) == 2,
    () => {
      tab.click("Zucchini 2, small")
      tab.click("Throw")
      expect becomes_true(15s, () => tab.count(css(".balloon")) == 1)
      wait(3s)
      set_aim(tab, -30, 44)
      tab.click("Throw")
      wait(6s)
      throw(tab, 30, 44)
    },
  )

  expect basket(tab) == []
}

test "pressing Throw again during a trip does nothing" {
  set_time_limit(120s)
  tab = open_muted("/")
  tab.double_click("Throw")
  wait(1s)
  tab.press("enter")
  wait(20s)
  expect basket(tab) == ["small"] and tab.is_visible("Came home: 0 of 3")
}

test "starting over during a trip puts everything back" {
  tab = open_muted("/")
  tab.click("Throw")
  wait(2s)
  tab.click("Start over")
  wait(10s)
  expect basket(tab) == ["medium", "small"] and tab.count(css(".heart")) == 0
  throw(tab, 30, 44)
  expect basket(tab) == ["small"]
}

test "those who have had a zucchini are marked while you hold it, and send it home" {
  tab = open_muted("/")
  throw(tab, -30, 44)
  expect tab.count(css(".street .watchful")) == 1
  expect tab.texts(css(".plates .habit")) == ["has seen it", "48° right, 62", "22° right, 54"]
  tab.click("Zucchini 2, small")
  expect tab.count(css(".watchful")) == 0
  tab.click("Zucchini 1, medium")
  throw(tab, -30, 50)
  expect news(tab) == "You threw the medium one. Walt got it a second time, and sent it home."
}

fn peek(tab: BrowserTab, x: Int) -> Text {
  tab.type("Peek along the street", "{x}")
  tab.texts(css(".caption")).join("")
}

test "the binoculars say what each yard's owner would do with the one in your hand" {
  tab = open_muted("/")
  expect peek(tab, 100) == "From here, Walt's throw ends in this same yard."
  expect peek(tab, 300) == "Nothing can stop here."
  expect peek(tab, 400) == "This is your own yard."
  expect peek(tab, 1000) == "Mabel would keep this medium one."
  expect tab.count(css(".peeked .pin")) == 0

  // Gus's throw leaves at 461 across and 415 up, so it flies 470 and then skips a little.
  expect peek(tab, 630) == "From here, Gus's throw ends in Mabel's yard."
  expect 1100.0 < place_of(tab, ".peeked .pin").0 < 1160.0

  tab.click("Zucchini 2, small")
  expect peek(tab, 100) == "Walt would keep this small one."
  throw(tab, 30, 44)
  expect peek(tab, 630) == "Gus has seen this one, and would send it home."
}

test "the binoculars go to the place that's pressed" {
  set_time_limit(120s)
  tab = open_muted("/")
  (picture, slider) = (tab.bounding_box(css(".street")), tab.bounding_box(css(".peek input")))
  tab.point_at(css(".peek input"), picture.x - slider.x + picture.width * 0.9, 15.0)
  tab.pointer_down()
  tab.pointer_up()
  expect 1077 <= (tab.value("Peek along the street").to_int() else 0) <= 1083
}

test "the busiest street fits a phone, and a laptop shows all of the controls" {
  set_time_limit(120s)
  tab = open_tab("/?street=12")
  tab.resize(360, 740)
  expect not tab.overflows_horizontally(css("html"))
    and not tab.overflows_horizontally(css(".plates li"))
  tab.resize(1366, 700)
  expect tab.bounding_boxes(css("button")).all(box => box.y + box.height <= 700.0)
}

test "nothing that someone might press breaks the page" {
  set_time_limit(240s)
  open_tab("/?street=8").run_random_steps(80)
}

// Where a path of the form "M450.0 -54.0L455.1 -60.2" begins and ends, along the street.
fn span_of(tab: BrowserTab, selector: Str) -> (F64, F64) {
  path = tab.attribute(css(selector), "d") else panic("it isn't a path")
  xs = path[1..].split('L').list().filter_map(point => point.cut(' ').0.to_float())
  (xs[0], xs[xs.size - 1])
}

test "the trails end where the pin and the binoculars said that they would" {
  tab = open_muted("/?street=3")
  tab.click("Zucchini 2, giant")
  set_aim(tab, 30, 59)
  (first_stop, _) = place_of(tab, ".your-aim .pin")
  expect peek(tab, first_stop.to_int_clamped()) == "From here, June's throw ends in Gus's yard."
  (second_stop, _) = place_of(tab, ".peeked .pin")
  throw(tab, 30, 59)

  // Your trail is green, and June's is gold.
  (yours, junes) =
    (span_of(tab, `.trail[stroke="#2f7d3b"]`), span_of(tab, `.trail[stroke="#c98a00"]`))
  expect yours.0.is_near(150.0, 4.0) and yours.1.is_near(first_stop, 1.0)
  expect junes.0.is_near(first_stop, 4.0) and junes.1.is_near(second_stop, 1.0)
}

test "sheds, trampolines, trees and wishes are drawn where they are" {
  set_time_limit(120s)
  tab = open_muted("/?street=11")
  expect [".tree", ".trampoline", ".shed_left"].map(kind => place_of(tab, kind).0)
    == [320.0, 720.0, 880.0]

  // A roof that tips things to the left is drawn as it is, and one that tips them right is
  // mirrored.
  expect tab.count(css(`.shed_left [transform="scale(-1 1)"]`)) == 0

  picture = tab.bounding_box(css(".street"))
  yards = tab.bounding_boxes(css(".wish"))
    .map(box => ((box.x + box.width / 2.0 - picture.x) * 6.0 / picture.width).floor())
  expect yards == [2.0, 3.0, 4.0, 5.0]
  expect tab.texts(css(".wish text")) == ["small?", "medium?", "giant?", "small?"]
}

test "each zucchini is drawn at its own size, wherever it is" {
  tab = open_muted("/?street=3")
  expect tab.count(css(".traveler [data-heft=small]")) == 1
  expect tab.count(css(".zucchini:not(.traveler) [data-heft=giant]")) == 1
  tab.click("Zucchini 2, giant")
  expect tab.count(css(".traveler [data-heft=giant]")) == 1
  throw(tab, 30, 59)
  expect tab.count(css(".person .zucchini [data-heft=giant]")) == 1
  expect tab.count(css(".wish [data-heft=small]")) == 1 and tab.count(css(".wish")) == 1
}
