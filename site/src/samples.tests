// Made streets for tests: a few that are written out, and any number of random ones.
import random
import ./design { Design, Layout, Place, Thing, ThingKind, Yard }
import ./neighbors { Neighbor }
import ./street { Heft }

pub const yours = Yard { owner: :you }

pub fn yard_of(neighbor: Neighbor, wish: Heft? = none) -> Yard {
  Yard { owner: :neighbor(neighbor), wish }
}

pub const test_row = Design {
  name: "Test Row",
  layout: [yard_of(:walt, wish: :small), yours, yard_of(:gus), yard_of(:mabel, wish: :medium)],
}

// No medium one gets over the tall fence to Mabel.
pub const fenced_row = Design {
  name: "Test Row",
  layout: [
    yard_of(:walt, wish: :small),
    yours,
    Yard { ..yard_of(:gus), has_tall_fence: true },
    yard_of(:mabel, wish: :medium),
  ],
}

pub const bouncy_row = Design {
  name: "Jo & Zoë's <b>50%</b> #1?",
  layout: [
    yard_of(:walt, wish: :small),
    yours,
    Yard { ..yard_of(:hank), thing: Thing { kind: :trampoline, place: :middle } },
    yard_of(:mabel, wish: :giant),
  ],
}

// A link as a friend would send it. Its street is named "Test Row", and has bouncy_row's layout.
pub const trampoline_link =
  "/?made=1.5465737420526f77.walt-small.you.hank-trampoline-middle.mabel-giant.end"

// Nothing reaches Mabel until June has hers.
pub const twin_row = Design {
  name: "Twin Row",
  layout: [yours, yard_of(:june, wish: :medium), yard_of(:mabel, wish: :medium)],
}

// This street is named "W", and has twin_row's layout.
pub const w_code = "1.57.you.june-medium.mabel-medium.end"

pub const giant_row = Design {
  name: "W".repeat(30),
  layout: [
    yours,
    yard_of(:june, wish: :giant),
    yard_of(:gus, wish: :giant),
    yard_of(:otto, wish: :giant),
    yard_of(:lucia, wish: :giant),
    yard_of(:hank, wish: :giant),
  ],
}

// Any layout that keeps the limits may come up. Half have wishes for one size alone, since those
// can get in each other's way.
pub fn random_layout(seed: Int) -> Layout {
  var rng = random.new(seed)
  hefts = rng.sample(Heft.all, if rng.chance(0.5) { 1 } else { 3 })
  var layout = rng.sample(Neighbor.all, 2 + rng.below(4)).map(neighbor => yard_of(neighbor))
  sure_to_wish = rng.below(layout.size)
  for number, edit yard in layout {
    if number == sure_to_wish or rng.chance(0.6) { yard.wish = hefts[rng.below(hefts.size)] }
    if rng.chance(0.5) {
      yard.thing = Thing { kind: ThingKind.all[rng.below(4)], place: Place.all[rng.below(3)] }
    }
  }

  layout.insert(rng.below(layout.size + 1), yours)
  for number in 0..layout.size - 1 { layout[number].has_tall_fence = rng.chance(0.2) }
  layout
}
