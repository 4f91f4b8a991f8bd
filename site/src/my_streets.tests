import test_tabs { css, open_tab }
import ./playing {
  await_street, basket, delete_street, everything_saved, listed, look_at_list, open_made,
  open_muted, store_street, street_name, throw,
}
import ./samples { bouncy_row, fenced_row, test_row, twin_row }

with test_tabs

test "a link's street is listed only once it's kept, with the stars that it has earned" {
  tab = open_made(bouncy_row)
  expect look_at_list(tab) == []
  throw(tab, -30, 44)
  throw(tab, 30, 59)
  expect look_at_list(tab) == []
  tab.click("Keep this street")
  expect not tab.is_visible("Keep this street")

  tab.reload()
  await_street(tab)
  expect not tab.is_visible("Keep this street")
  tab.click("Streets")
  expect listed(tab) == ["Jo & Zoë's <b>50%</b> #1?, 3 of 3 stars"]
  expect tab.count(css(".mine [aria-current=page] .portrait")) == 4
  expect tab.is_visible("0 stars so far")
}

test "the newest of My streets is first, and picking one opens it" {
  tab = open_made(twin_row)
  store_street(tab, test_row, 10)
  store_street(tab, bouncy_row, 9)
  tab.click("Keep this street")
  tab.click("Streets")
  expect tab.texts(css(".mine b")) == ["Twin Row", "Test Row", bouncy_row.name]
  tab.click(css("a", showing: "Test Row"))
  await_street(tab)
  expect street_name(tab) == "Test Row" and basket(tab) == ["small", "medium"]
}

test "Delete asks first, and keeps the stars and the other streets" {
  tab = open_made(test_row)
  store_street(tab, twin_row, 1)
  throw(tab, -30, 44)
  throw(tab, 30, 44)
  tab.click("Keep this street")
  tab.click("Streets")
  tab.click("Delete Test Row")
  tab.click("Cancel")
  expect listed(tab) == ["Test Row, 3 of 3 stars", "Twin Row, 0 of 3 stars"]
  delete_street(tab, "Test Row")
  expect listed(tab) == ["Twin Row, 0 of 3 stars"]

  tab.click("Close")
  tab.click("Keep this street")
  expect look_at_list(tab) == ["Test Row, 3 of 3 stars", "Twin Row, 0 of 3 stars"]
}

test "My streets has room for a 40th, but a 41st is refused, and none is dropped" {
  tab = open_made(twin_row)
  for rank in 1..=39 {
    store_street(tab, Design { ..test_row, name: "Row {rank}" }, rank)
  }

  tab.click("Keep this street")
  expect look_at_list(tab).size == 40

  before = everything_saved(tab)
  tab.visit("{link.address(bouncy_row)}")
  await_street(tab)
  tab.click("Keep this street")
  expect tab.is_visible("My streets has room for 40, and it's full. Delete one first.")
  expect everything_saved(tab) == before and tab.is_visible("Keep this street")
}

test "Keep this street says so if the browser won't save" {
  tab = open_made(twin_row)
  tab.set_storage_full(true)
  tab.click("Keep this street")
  expect tab.is_visible("This browser wouldn't save it. Its storage may be full, or turned off.")
  expect look_at_list(tab) == []
}

test "tabs that are open at the same time keep each other's streets and stars" {
  (one, other, watcher) = (open_made(test_row), open_made(twin_row), open_tab("/"))
  watcher.click("Streets")
  throw(one, -30, 44)
  throw(other, 31, 60)
  throw(one, 30, 44)
  throw(other, 31, 60)
  for tab in [one, other] { tab.click("Keep this street") }
  expect listed(watcher) == ["Twin Row, 3 of 3 stars", "Test Row, 3 of 3 stars"]

  delete_street(watcher, "Test Row")
  expect one.is_visible("Keep this street") and look_at_list(other) == ["Twin Row, 3 of 3 stars"]
}

test "a damaged street isn't listed, and one that was put there by hand still has to be won" {
  tab = open_muted("/")
  tab.store(:local, "my_street/1.41.walt-small.you.walt.end", "3")
  tab.store(:local, key_of(twin_row), "first")
  store_street(tab, fenced_row, 1)
  tab.reload()
  tab.click("Streets")
  expect listed(tab) == ["Test Row, 0 of 3 stars"]
  tab.click(css("a", showing: "Test Row"))
  await_street(tab)
  expect tab.is_visible("This street can't be won")
}
