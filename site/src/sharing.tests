import test_tabs { BrowserTab, css, open_tab }
import ./design { Design }
import ./editing { make_a_street, save_and_play }
import ./playing { await_street, notes, open_in_chromium, open_made, open_muted, street_name }
import ./samples { bouncy_row }

with test_tabs

test "the link that's copied opens the same street in another browser" {
  name = each(bouncy_row.name, "a  b+c%20d/../?e=f&made=.end", "שלום 👨‍👩‍👧 \"quoted\" \\")
  mine = open_made(Design { ..bouncy_row, name })
  mine.click("Copy link")
  expect mine.is_visible("Link copied.")
  address = mine.copied() else panic("nothing was copied")
  expect address.starts_with("http") and address.ends_with(mine.address())

  friends = open_tab(mine.address(), browser: "friend")
  await_street(friends)
  expect friends.title() == mine.title() and street_name(friends) == street_name(mine)
  expect street_name(friends).words().list() == name.words().list()
    and notes(friends) == notes(mine)
  expect friends.stored_keys(:local) == []
}

test "the 60 streets have no link to copy" { expect open_tab("/").count(css(".sharing")) == 0 }

type LockedClipboard {}

LockedClipboard is Copier {
  fn copy_text(self, _text: Str) -> Copier.copy_text { :refused }
}

test "if the browser won't copy a link, the page shows it" with Copier = LockedClipboard {} {
  tab = open_made(bouncy_row)
  tab.click("Copy link")
  expect tab.value("Link").starts_with("http") and tab.value("Link").ends_with(tab.address())
  expect not tab.is_visible("Link copied.")
  tab.click("Close")
  expect tab.count(css("dialog")) == 0
}

const alpha_link = "/?made=1.416c706861.walt-small.you.gus.mabel-medium.end"

fn go_from_alpha_to_beta(tab: BrowserTab) {
  await_street(tab)
  make_a_street(tab)
  tab.type("Name", "Beta")
  tab.type("Wish in yard 1", "Wants a giant")
  save_and_play(tab)
  expect street_name(tab) == "Beta"
}

test "Back closes the link of the street that you left" with Copier = LockedClipboard {} {
  tab = open_muted(alpha_link)
  go_from_alpha_to_beta(tab)
  tab.click("Copy link")
  expect tab.is_visible("This street's link")
  tab.back()
  await_street(tab)
  expect street_name(tab) == "Alpha" and tab.count(css("dialog")) == 0
  tab.click("Copy link")
  expect tab.value("Link").ends_with(alpha_link)
}

test "however you leave a street, its link doesn't follow you" with Copier = LockedClipboard {} {
  set_time_limit(120s)
  way = each("back", "forward", "away and back")
  tab = open_in_chromium(alpha_link)
  go_from_alpha_to_beta(tab)
  if way == "forward" { tab.back() }
  tab.click("Copy link")
  expect tab.is_visible("This street's link")

  if way == "away and back" { tab.visit("/?street=1") }
  if way == "forward" { tab.forward() } else { tab.back() }
  expect tab.count(css("dialog")) == 0
  tab.click("Copy link")
  expect tab.value("Link").ends_with(tab.address())
}
