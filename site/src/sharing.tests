import test_tabs { css, open_tab }
import ./design { Design }
import ./playing { await_street, notes, open_made, street_name }
import ./samples { bouncy_row }

with test_tabs

test "the link that's copied opens the same street in another browser" {
  name = each(bouncy_row.name, "a  b+c%20d/../?e=f&made=.end", "שלום 👨‍👩‍👧 \"quoted\" \\")
  mine = open_made(Design { ..bouncy_row, name })
  mine.click("Copy link")
  expect mine.is_visible("Link copied.")
  address = mine.copied() else panic("nothing was copied")
  expect address.starts_with("http") and address.ends_with(mine.address())

  friends = open_tab(mine.address(), browser: "friend")
  await_street(friends)
  expect friends.title() == mine.title() and street_name(friends) == street_name(mine)
  expect street_name(friends).words().list() == name.words().list()
    and notes(friends) == notes(mine)
  expect friends.stored_keys(:local) == []
}

test "the 60 streets have no link to copy" { expect open_tab("/").count(css(".sharing")) == 0 }

type LockedClipboard {}

LockedClipboard is Copier {
  fn copy_text(self, _text: Str) -> Copier.copy_text { :refused }
}

test "if the browser won't copy it, the page shows it" with Copier = LockedClipboard {} {
  tab = open_made(bouncy_row)
  tab.click("Copy link")
  expect tab.value("Link").starts_with("http") and tab.value("Link").ends_with(tab.address())
  expect not tab.is_visible("Link copied.")
  tab.click("Close")
  expect tab.count(css("dialog")) == 0
}
