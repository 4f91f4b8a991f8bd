const four_yards = Street { owners: [:neighbor(:walt), :you, :neighbor(:gus), :neighbor(:june)] }

test "a yard runs from its left fence up to its right one" {
  expect four_yards.fences() == [300, 600, 900]
  expect four_yards.owner_at(Spot { x: 0 }) == :neighbor(:walt)
  expect four_yards.owner_at(Spot { x: 299 }) == :neighbor(:walt)
  expect four_yards.owner_at(Spot { x: 300 }) == :you
  expect four_yards.owner_at(Spot { x: 600, height: 26 }) == :neighbor(:gus)
  expect four_yards.owner_at(Spot { x: 1199 }) == :neighbor(:june)
}

test "you stand in the middle of your own yard" { expect four_yards.home() == Spot { x: 450 } }
