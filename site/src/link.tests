import ./samples { bouncy_row, random_layout, test_row, yard_of, yours }

const test_row_code = "1.5465737420526f77.walt-small.you.gus.mabel-medium.end"

expect write(test_row) == test_row_code

// Old links have to go on working, so never change these. Between them they have every word.
test "the words of a link keep their meanings" {
  first =
    read("1.5a6fc3ab.mabel-small-shed_left-left.gus-shed_right-middle-tall.you-tall.priya.end")
  expect first.name == "Zoë"
  expect first.layout == [
    Yard { ..yard_of(:mabel, wish: :small), thing: Thing { kind: :shed_left, place: :left } },
    Yard {
      ..yard_of(:gus),
      thing: Thing { kind: :shed_right, place: :middle },
      has_tall_fence: true,
    },
    Yard { ..yours, has_tall_fence: true },
    yard_of(:priya),
  ]

  expect read("1.41.otto-medium-trampoline-right.june-giant-tall.hank-tree-left.you.end").layout
    == [
      Yard { ..yard_of(:otto, wish: :medium), thing: Thing { kind: :trampoline, place: :right } },
      Yard { ..yard_of(:june, wish: :giant), has_tall_fence: true },
      Yard { ..yard_of(:hank), thing: Thing { kind: :tree, place: :left } },
      yours,
    ]

  expect read("1.41.lucia.walt.noor-small.you.end").layout
    == [yard_of(:lucia), yard_of(:walt), yard_of(:noor, wish: :small), yours]
}

test "a street reads back, and any shorter piece of its code is cut short" (seed: u32, name: Text) {
  made = Design { name: "<{unicode.first_graphemes(name, 20)}.end", layout: random_layout(seed) }
  code = write(made)
  expect read(code) == made
  for size in 0..code.size { expect read(code[..size]) fails Refusal.cut_short }
}

test "a code that breaks the limits says which" {
  for (yards, fault) in [
    ("walt-small.you.walt", Fault.repeated(:walt)),
    ("walt-small.gus.mabel", :not_one_yours),
    ("walt-small.you", :yard_count),
    ("walt.you.gus", :no_wish),
    ("walt-small.you-tree-left.gus", :yours_not_bare),
    ("walt-small.you.gus-tall", :fence_at_end),
  ] {
    expect read("1.41.{yards}.end") fails Refusal.breaks_limit(found) and found == fault
  }

  for name in ["", "20", "41".repeat(31)] {
    expect read("1.{name}.walt-small.you.gus.end") fails Refusal.breaks_limit(:name_length)
  }
}

test "a code with a word out of place is garbled" {
  yard =
    each("", "bob", "tall", "gus-", "gus-tree", "gus-tree-top", "gus-small-giant", "gus-tall-small")
  expect read("1.41.walt-small.you.{yard}.june.end") fails Refusal.garbled
}

test "a code is garbled if it has another form, a name that isn't text, or more after its end" {
  code =
    each("2.41.walt-small.you.gus.end", "1.ff.walt-small.you.gus.end", "end", "{test_row_code}.gus")
  expect read(code) fails Refusal.garbled
}
