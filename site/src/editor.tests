import test_tabs { becomes_true, css, open_blank_tab, open_tab, wait }
import ./editing {
  can_be_won, edit_street, findings, make_a_street, save_and_play, set_yard, working, yards_shown,
}
import ./link
import ./playing {
  aim_of, await_street, basket, delete_street, everything_saved, listed, look_at_list, news,
  open_made, open_muted, pick_street, picked_up, place_of, stars_shown, store_street, street_name,
  throw,
}
import ./samples { bouncy_row, fenced_row, test_row, twin_row, w_code }

with test_tabs

const mabel_misses = "Mabel's wish for a medium can't be filled by any order of throws."

test "a copy of street 1 is named, saved and won, and its stars are its own" {
  tab = open_muted("/")
  make_a_street(tab)
  expect yards_shown(tab) == ["walt small", "you", "gus none", "mabel medium"]
  expect tab.value("Name") == "Welcome Lane"
  tab.type("Name", "Test Row")
  save_and_play(tab)
  expect street_name(tab) == "Test Row" and basket(tab) == ["small", "medium"]
  throw(tab, -30, 44)
  throw(tab, 30, 44)
  expect stars_shown(tab).size == 3 and not tab.is_visible("Next street")

  tab.reload()
  await_street(tab)
  tab.click("Streets")
  expect listed(tab) == ["Test Row, 3 of 3 stars"] and tab.is_visible("0 stars so far")
  expect tab.name_of(css("a[href='/?street=1'] .stars")) == "0 of 3 stars"
}

test "the game's keys do nothing in the editor, and Cancel leaves everything as it was" {
  tab = open_muted("/")
  throw(tab, 30, 44)
  before = everything_saved(tab)
  make_a_street(tab)

  // The button that has the focus goes with its yard.
  for target in ["Name", "Add a yard", "Remove yard 4"] {
    if target == "Remove yard 4" { tab.click(target) } else { tab.focus(target) }
    for key in ["a", "w", "u", "r", "h", "t"] { tab.press(key) }
  }

  if each(true, false) { tab.click("Cancel") } else { tab.press("escape") }
  tab.click("Close")
  expect news(tab) == "Gus threw the medium one on. Mabel kept it." and aim_of(tab) == "30 44"
  expect street_name(tab) == "1. Welcome Lane" and everything_saved(tab) == before
  throw(tab, -30, 44)
  expect stars_shown(tab).size == 3
}

test "the picture follows each change" {
  tab = open_made(bouncy_row)
  make_a_street(tab)
  expect place_of(tab, ".preview .trampoline").0 == 750.0
  tab.type("Thing in yard 3", "Tree")
  tab.type("Place of the thing in yard 3", "On the left")
  expect place_of(tab, ".preview .tree").0 == 680.0 and tab.count(css(".preview .prop")) == 1
  tab.click("Tall fence on the right of yard 1")
  expect place_of(tab, ".preview .tall_fence").0 == 300.0
  tab.type("Wish in yard 3", "Wants a medium")
  expect tab.texts(css(".preview .wish text")) == ["small?", "medium?", "giant?"]

  tab.click("Remove yard 1")
  expect tab.count(css(".preview .figure")) == 3 and place_of(tab, ".preview .tree").0 == 480.0
  expect tab.count(css(".preview .zucchini")) == 2 and tab.is_disabled("Remove yard 1")
}

test "Save and play is off while a limit is broken, and the editor says which" {
  tab = open_muted("/")
  make_a_street(tab)
  for (field, wrong, right, reason) in [
    ("Owner of yard 3", "Walt", "Gus", "Walt can't have more than one yard."),
    ("Owner of yard 1", "You", "Walt", "Exactly one yard has to be yours."),
    ("Owner of yard 2", "June", "You", "Exactly one yard has to be yours."),
    ("Name", "   ", "x".repeat(30), "A street needs a name of 1 to 30 characters."),
    ("Name", "x".repeat(31), " x ", "A street needs a name of 1 to 30 characters."),
  ] {
    tab.type(field, wrong)
    expect findings(tab).has(reason) and tab.is_disabled("Save and play")
    tab.type(field, right)
    expect findings(tab) == [can_be_won] and tab.is_enabled("Save and play")
  }

  expect yards_shown(tab) == ["walt small", "you", "gus none", "mabel medium"]
  for number in [1, 4] { tab.type("Wish in yard {number}", "Wants none") }
  expect findings(tab) == ["Somebody has to have a wish."] and tab.is_disabled("Save and play")
}

test "you can go on editing while it works, and an old answer never stands for a new street" {
  tab = open_muted("/")
  tab.set_frame_rate(10)
  make_a_street(tab)
  expect findings(tab) == [can_be_won]
  tab.click("Tall fence on the right of yard 3")
  always(
    () => tab.is_disabled("Save and play") and not tab.is_visible(can_be_won),
    () => {
      wait(1s)
      expect tab.is_visible(working)
      tab.type("Name", "Walled Way")
      tab.type("Wish in yard 4", "Wants a giant")
      expect findings(tab) == ["Mabel's wish for a giant can't be filled by any order of throws."]
    },
  )
}

test "a wish that has to wait its turn can be filled, and only those that can't are named" {
  tab = open_muted("/?street=2")
  make_a_street(tab)
  tab.click("Remove yard 4")
  tab.type("Wish in yard 3", "Wants a medium")
  expect yards_shown(tab) == ["you", "june medium", "mabel medium"]
  expect findings(tab) == [can_be_won]
  set_yard(tab, 2, "Walt")
  expect findings(tab) == [mabel_misses]

  tab.click("Add a yard")
  set_yard(tab, 4, "Otto", wish: "Wants a giant")
  tab.click("Add a yard")
  set_yard(tab, 5, "Noor", wish: "Wants a giant")
  expect findings(tab) == [
    "Otto's wish for a giant and Noor's wish for a giant can't be filled by any order of throws.",
  ]
}

test "saving a street that's in My streets doesn't list it twice, and a 41st is refused" {
  tab = open_made(test_row)
  store_street(tab, test_row, 1)
  for rank in 2..=40 {
    store_street(tab, Design { ..test_row, name: "Row {rank}" }, rank)
  }

  before = everything_saved(tab)
  make_a_street(tab)
  tab.type("Name", "One More")
  expect findings(tab)
    == [can_be_won, "My streets has room for 40, and it's full. Delete one first."]
  expect tab.is_disabled("Save and play")
  tab.type("Name", " Test Row ")
  save_and_play(tab)
  expect everything_saved(tab) == before
}

test "if the browser won't save a street, the editor says so and keeps your work" {
  tab = open_muted("/")
  make_a_street(tab)
  tab.set_storage_full(true)
  expect findings(tab) == [can_be_won]
  tab.click("Save and play")
  expect findings(tab)[1]
    == "This browser wouldn't save it. Its storage may be full, or turned off."
  tab.set_storage_full(false)
  tab.click("Save and play")
  expect street_name(tab) == "Welcome Lane"
}

test "a yard can be moved by the keys, and takes its wish along" {
  set_time_limit(120s)
  tab = open_muted("/")
  make_a_street(tab)
  tab.press_in(css(".yards li:first-child > button"), "space")
  tab.press("right")
  tab.press("escape")
  expect yards_shown(tab) == ["walt small", "you", "gus none", "mabel medium"]
  tab.press_in(css(".yards li:first-child > button"), "space")
  tab.press("right")
  tab.press("space")
  expect yards_shown(tab) == ["you", "walt small", "gus none", "mabel medium"]
}

test "a street is edited, renamed, deleted and made again, and its stars follow its layout" {
  set_time_limit(120s)
  tab = open_muted("/")
  make_a_street(tab)
  tab.type("Name", "Test Row")
  save_and_play(tab)
  throw(tab, -30, 44)
  throw(tab, 30, 44)
  tab.reload()

  edit_street(tab, "Test Row")
  tab.click("Tall fence on the right of yard 3")
  expect findings(tab) == [mabel_misses] and tab.is_disabled("Save and play")
  tab.click("Tall fence on the right of yard 3")
  expect findings(tab) == [can_be_won] and tab.is_enabled("Save and play")
  tab.click("Cancel")
  tab.click(css("a", showing: "Test Row"))
  tab.click("Hint")
  expect becomes_true(5s, () => tab.count(css(".golden-grass")) == 1)

  // The hints have to forget the street as it was.
  edit_street(tab, "Test Row")
  set_yard(tab, 3, "Hank")
  tab.type("Wish in yard 4", "Wants a giant")
  expect findings(tab) == ["Mabel's wish for a giant can't be filled by any order of throws."]
  tab.type("Thing in yard 3", "Trampoline")
  save_and_play(tab)
  expect look_at_list(tab) == ["Test Row, 0 of 3 stars"]
  throw(tab, -30, 44)
  for button in ["Hint", "Aim for me", "Throw", "Skip"] { tab.click(button) }
  expect news(tab).ends_with("Mabel kept it.") and stars_shown(tab).size == 2
  tab.click("Play again")
  tab.click("Zucchini 2, giant")
  throw(tab, 30, 59)
  expect news(tab) == "You threw the giant one. Mabel kept it."

  edit_street(tab, "Test Row")
  tab.type("Name", bouncy_row.name)
  save_and_play(tab)
  expect look_at_list(tab) == ["{bouncy_row.name}, 2 of 3 stars"]
  expect tab.address() == "{link.address(bouncy_row)}"

  tab.click("Streets")
  delete_street(tab, bouncy_row.name)
  tab.click(css("a", showing: "Welcome Lane"))
  make_a_street(tab)
  save_and_play(tab)
  expect look_at_list(tab) == ["Welcome Lane, 3 of 3 stars"]
  expect tab.stored(:local, "progress") is none
}

test "an edit keeps its place, even in a full list, and one that makes two the same leaves one" {
  tab = open_muted("/")
  for rank in 1..=40 {
    store_street(tab, Design { ..test_row, name: "Row {rank}" }, rank)
  }

  edit_street(tab, "Row 39")
  tab.type("Name", "Renamed")
  save_and_play(tab)
  edit_street(tab, "Row 38")
  save_and_play(tab)
  edit_street(tab, "Row 37")
  tab.type("Name", "Row 40")
  save_and_play(tab)
  tab.click("Streets")
  names = tab.texts(css(".mine b"))
  expect names.size == 39 and names[..4] == ["Renamed", "Row 38", "Row 40", "Row 36"]
}

test "two tabs that edit one street each keep their own, and one that's saved meanwhile stays" {
  (one, other) = (open_muted("/"), open_tab("/"))
  store_street(one, test_row, 1)
  for (tab, name) in [(one, "One"), (other, "Other")] {
    edit_street(tab, "Test Row")
    tab.type("Name", name)
  }

  store_street(one, twin_row, 2)
  for tab in [one, other] { save_and_play(tab) }
  one.click("Streets")
  expect one.texts(css(".mine b")) == ["Other", "Twin Row", "One"]
}

test "an edit that the browser won't save leaves the old street" {
  tab = open_muted("/")
  store_street(tab, test_row, 1)
  edit_street(tab, "Test Row")
  tab.type("Name", "Renamed")
  tab.set_storage_full(true)
  tab.click("Save and play")
  tab.click("Cancel")
  expect listed(tab) == ["Test Row, 0 of 3 stars"]
}

test "a yard can be moved by the mouse or by a finger" {
  set_time_limit(120s)
  tab = open_blank_tab()
  tab.add_touch_screen()
  tab.visit("/")
  make_a_street(tab)
  tab.drag(css(".yards li:first-child > button"), css(".yards li:nth-child(2) > button"))
  expect yards_shown(tab) == ["you", "walt small", "gus none", "mabel medium"]

  wait(1s)
  tab.tap(css(".yards li:nth-child(4) > button"))
  tab.tap(css(".yards li:nth-child(3) > button"))
  expect yards_shown(tab) == ["you", "walt small", "mabel medium", "gus none"]
}

test "nothing that someone might press breaks the editor" {
  set_time_limit(240s)
  tab = open_made(bouncy_row)
  make_a_street(tab)
  tab.run_random_steps(60)
}

test "a reload drops the editor's work without a question, and picks up the game" {
  tab = open_muted("/?street=1")
  throw(tab, 30, 44)
  make_a_street(tab)
  tab.type("Name", "Gone")
  tab.reload()
  expect tab.count(css("dialog")) == 0 and tab.browser_messages() == []
  expect basket(tab) == ["small"] and news(tab).starts_with(picked_up)
  expect look_at_list(tab) == []
  make_a_street(tab)
  expect tab.value("Name") == "Welcome Lane"
}

test "from a refused link that was loaded, the editor copies street 1, and changes nothing" {
  tab = open_muted("/?street=3")
  throw(tab, 30, 44)
  tab.visit("/?made=1.57.you")
  expect tab.is_visible("This link is cut short") and tab.title() == "Zucchini over the Fence"
  for button in ["Pick a street", "Make a street"] { tab.click(button) }
  expect tab.value("Name") == "Welcome Lane"
  expect yards_shown(tab) == ["walt small", "you", "gus none", "mabel medium"]
  for button in ["Cancel", "Close"] { tab.click(button) }
  expect tab.is_visible("This link is cut short")
  tab.visit("/")
  expect street_name(tab) == "3. Marrow Mews" and basket(tab) == ["giant"]
}

test "from a refused street in the list, the editor copies the last street that was open" {
  (address, name, yards) = each(("/?street=2", "Hand-Me-Down Road", 4), ("/?made={w_code}", "", 3))

  tab = open_muted(address)
  await_street(tab)
  store_street(tab, fenced_row, 1)
  pick_street(tab, "Test Row")
  await_street(tab)
  expect tab.is_visible("This street can't be won")
  make_a_street(tab)
  expect tab.value("Name") == name and yards_shown(tab).size == yards
  tab.type("Name", "W")
  save_and_play(tab)
  expect street_name(tab) == "W"
}
