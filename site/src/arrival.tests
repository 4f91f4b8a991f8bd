import test_tabs { BrowserTab, css, wait }
import ./design { Design }
import ./editing { can_be_won, findings, make_a_street }
import ./link
import ./playing {
  aim_of, await_street, basket, checking, everything_saved, notes, open_made, open_muted,
  pick_street, place_of, set_aim, stars_shown, street_name, throw,
}
import ./samples { bouncy_row, fenced_row, test_row, trampoline_link, w_code }
import ./town

with test_tabs

fn refusal_shown(tab: BrowserTab) -> Text { tab.texts(css(".link-notice h2")).join("") }

test "a link opens its street, whose win has no next street and earns nothing on the 60" {
  tab = open_made(bouncy_row)
  expect street_name(tab) == "Jo & Zoë's <b>50%</b> #1?"
  expect tab.texts(css(".plates b")) == ["Walt", "You", "Hank", "Mabel"]
  expect notes(tab) == ["Wants a small", "2 in the basket", "Wants none", "Wants a giant"]
  expect tab.count(css(".prop")) == 1 and place_of(tab, ".trampoline").0 == 750.0
  throw(tab, -30, 44)
  throw(tab, 30, 59)
  expect stars_shown(tab).size == 3
  expect tab.texts(css(".verdict button")) == ["Play again"]
  expect tab.stored(:local, "progress") is none
  expect tab.stored(:local, "layout_progress")
    == `{"best":{"walt-small.you.hank-trampoline-middle.mabel-giant":3}}`
}

test "a link that's refused says why, offers the list, and changes nothing that's saved" {
  whole = "{link.address(bouncy_row)}"
  (address, heading) = each(
    (whole[..whole.size - 1].text(), "This link is cut short"),
    ("/?made=", "This link is cut short"),
    ("/?made=1.41.walt-small.you.walt.end", "This link breaks the limits"),
    ("/?made=1.41.walt-small.gus.mabel.end", "This link breaks the limits"),
    ("/?made=1.41.walt-huge.you.mabel.end", "This link breaks the limits"),
    ("{link.address(fenced_row)}", "This street can't be won"),
  )

  tab = open_made(test_row)
  throw(tab, -30, 44)
  throw(tab, 30, 44)
  before = everything_saved(tab)
  tab.visit(address)
  await_street(tab)
  expect refusal_shown(tab) == heading and tab.count(css(".street")) == 0

  // These keys would win street 1, if it were there behind the notice.
  for key in ["t", "t"] + ["a"].repeat(60) + ["t"] { tab.press(key) }
  expect everything_saved(tab) == before

  tab.click("Pick a street")
  expect tab.count(css("dialog [aria-current]")) == 0
  tab.click(css("a", showing: "Welcome Lane"))
  expect street_name(tab) == "1. Welcome Lane" and basket(tab) == ["medium", "small"]
}

test "a link opens with punctuation stuck to it, and Copy link leaves that off" {
  tab = open_muted("{trampoline_link}{each(")", ".", "!", ",", "%20", "+", "%22).")}")
  await_street(tab)
  expect street_name(tab) == "Test Row"
  tab.click("Copy link")
  expect (tab.copied() else "").ends_with(trampoline_link)
}

test "a link with punctuation stuck to it has the same game and place in the list as one without" {
  tab = open_muted("{trampoline_link})")
  await_street(tab)
  tab.click("Keep this street")
  set_aim(tab, 5, 50)
  pick_street(tab, "Test Row")
  expect aim_of(tab) == "5 50"

  tab.visit("{trampoline_link})")
  await_street(tab)
  throw(tab, -30, 44)
  tab.visit(trampoline_link)
  await_street(tab)
  expect notes(tab)[0] == "Has a small" and not tab.is_visible("Keep this street")
}

test "a link is refused if it's cut short, or if more than punctuation is stuck to it" {
  (ending, heading) = each(
    (".en)", "This link is cut short"),
    (".endx", "This link is cut short"),
    (".end)x", "This link is cut short"),
    (".end(", "This link is cut short"),
    (".end.x)", "This link breaks the limits"),
  )

  tab = open_muted(trampoline_link.replace(".end", ending))
  expect refusal_shown(tab) == heading
}

const sentence_marks = `.,;:!?)]>"' `

test "a run after a link's end is ignored just if it's all spaces and a sentence's marks" {
  set_time_limit(120s)
  tab = open_muted("/")
  for stuck in List.filled_by(95, i => "{Char(32 + i)}") + ["\t", "\n", "\u{a0}", "…", "”"] {
    run = "{sentence_marks}{stuck}{stuck}{sentence_marks}"
    tab.visit("{trampoline_link}{run.percent_encode()}")
    await_street(tab)
    is_ignored = sentence_marks.contains(stuck)
    expect (stuck, street_name(tab)) == (stuck, if is_ignored { "Test Row" } else { "" })
    expect refusal_shown(tab).is_empty() == is_ignored
  }
}

test "there's nothing to play while a link is checked, and leaving stops the check" {
  tab = open_muted("/")
  tab.set_frame_rate(1)
  tab.visit("{link.address(fenced_row)}")
  expect tab.is_visible(checking) and not tab.is_visible("Throw")
  pick_street(tab, "Marrow Mews")
  wait(60s)
  expect street_name(tab) == "3. Marrow Mews"
}

test "with nothing saved, an address that names no street opens the first" {
  tab = open_muted("/?street={each("0", "-3", "61", "elm", "99999999999999999999")}")
  expect street_name(tab) == "1. Welcome Lane"
}

test "an address with a number and a link opens the link only if no street has that number" {
  (number, heading, name) = each((3, "3. Marrow Mews", "Marrow Mews"), (61, "W", "W"))
  tab = open_muted("/?street={number}&made={w_code}")
  await_street(tab)
  expect street_name(tab) == heading and tab.title() == "{name} · Zucchini over the Fence"
}

test "a street that the editor has just checked opens at once, and is checked again on a reload" {
  tab = open_muted("/?street=7")
  make_a_street(tab)
  expect findings(tab) == [can_be_won]
  tab.set_frame_rate(1)
  always(
    () => not tab.is_visible(checking),
    () => {
      tab.click("Save and play")
      expect street_name(tab) == "Old Oak Way"
      tab.back()
      expect street_name(tab) == "7. Old Oak Way"
      tab.forward()
    },
  )

  expect street_name(tab) == "Old Oak Way"
  tab.reload()
  expect tab.is_visible(checking)
}

test "the bare address checks the remembered street before it leads there, and not again after" {
  tab = open_made(Design { name: "Oak Row", layout: design.layout_of(town.street_at(7)) })
  throw(tab, 0, 30)
  tab.set_frame_rate(1)
  tab.visit("/")
  expect tab.is_visible(checking)
  always(() => tab.address() == "/" or not tab.is_visible(checking), () => await_street(tab))
  expect street_name(tab) == "Oak Row" and tab.is_visible("Came home: 1 of 3")
}
