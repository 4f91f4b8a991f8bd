import ./flight
import ./obstacles
import ./routes { Reach }
import ./samples { giant_row, random_layout, test_row, yard_of, yours }
import ./town { street_count }
import ./trip

const walt = yard_of(:walt, wish: :small)
const gus = yard_of(:gus)
const tree = Thing { kind: :tree, place: :left }

test fault_of {
  [walt, yours, gus]                                  => none
  giant_row.layout                                    => none
  [walt, yours]                                       => :yard_count
  giant_row.layout + [walt]                           => :yard_count
  [walt, gus, yard_of(:june)]                         => :not_one_yours
  [yours, walt, yours]                                => :not_one_yours
  [walt, yours, yard_of(:walt)]                       => :repeated(:walt)
  [walt, Yard { ..yours, wish: :small }, gus]         => :yours_not_bare
  [walt, Yard { ..yours, thing: tree }, gus]          => :yours_not_bare
  [yard_of(:walt), yours, gus]                        => :no_wish
  [walt, yours, Yard { ..gus, has_tall_fence: true }] => :fence_at_end
}

test "a name has 1 to 30 characters, not counting spaces at its ends" {
  for name in ["x", "  {"x".repeat(30)}\u{a0} ", "🥒".repeat(30), "e\u{308}".repeat(30)] {
    expect Design { ..test_row, name }.fault() is none
  }

  for name in ["", " \u{3000} ", "x".repeat(31), "x{" ".repeat(29)}x"] {
    expect Design { ..test_row, name }.fault() == :name_length
  }
}

test "things and tall fences stand where the layout says, and the basket follows the wishes" {
  plan = street_of([
    Yard { ..yard_of(:otto, wish: :giant), thing: tree },
    Yard { ..yours, has_tall_fence: true },
    Yard { ..gus, thing: Thing { kind: :shed_right, place: :middle } },
    Yard { ..walt, thing: Thing { kind: :trampoline, place: :right } },
  ])

  expect plan.props.map(prop => (prop.kind, Int(prop.x)))
    == [(:tree, 80), (:tall_fence, 600), (:shed_right, 750), (:trampoline, 1120)]
  expect plan.crop == [:giant, :small]
}

test "a copy of any of the 60 keeps the limits, and loses nothing" {
  set_time_limit(120s)
  plan = town.street_at(each(1..=street_count))
  copied = Design { name: plan.name, layout: layout_of(plan) }
  expect copied.fault() is none
  again = street_of(copied.layout)
  expect again.owners == plan.owners and again.crop.size == plan.crop.size
  expect Set.of(again.wishes) == Set.of(plan.wishes) and Set.of(again.props) == Set.of(plan.props)
}

test "a copy of a made street has the same layout" (seed: u32) {
  layout = random_layout(seed)
  expect fault_of(layout) is none and layout_of(street_of(layout)) == layout
}

test "on a made street, every throw comes to rest, and on a spot that the binoculars know" {
  set_time_limit(120s)
  plan = street_of(random_layout(each(0..30)))
  for (heft, _), aim in Reach.of(plan, routes.angles).aims {
    for leg in trip.follow(plan, heft, aim, [], []).legs {
      expect flight.fly(plan, heft, leg.from, leg.aim).path.size < 10 * flight.steps_a_second
      expect obstacles.resting_place(plan, leg.to.x, flight.radius_of(heft)) == leg.to
    }
  }
}
