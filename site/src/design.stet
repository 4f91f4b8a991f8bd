// A street that a player has made, and the limits that it has to keep.
import unicode
import ./neighbors { Neighbor }
import ./street { Heft, Owner, Prop, PropKind, Street, Wish }

pub const longest_name = 30
pub const fewest_yards = 3
pub const most_yards = 6

// A thing that's at one end of its yard has its middle this far from that end.
const margin = 80

pub table ThingKind | label: Str         | prop: PropKind {
  shed_left         | "Shed, tips left"  | :shed_left
  shed_right        | "Shed, tips right" | :shed_right
  trampoline        | "Trampoline"       | :trampoline
  tree              | "Tree"             | :tree
}

pub table Place | label: Str {
  left          | "On the left"
  middle        | "In the middle"
  right         | "On the right"
}

pub data Thing { kind: ThingKind, place: Place }

// The fence is the one on the yard's right.
pub data Yard {
  owner: Owner,
  wish: Heft? = none,
  thing: Thing? = none,
  has_tall_fence: Bool = false,
}

// The yards, from left to right. That's everything but the name, and is what stars belong to.
pub type Layout = List<Yard>

// This may break the limits, since it's also what the editor and a link come up with.
pub data Design { name: Text, layout: Layout }

pub type Fault =
  | name_length
  | yard_count
  | not_one_yours
  | repeated(Neighbor)
  | yours_not_bare
  | no_wish
  | fence_at_end

pub spec fn is_within_limits(layout: [Yard]) -> Bool {
  3 <= layout.size <= 6
    and layout.count(yard => yard.owner == :you) == 1
    and (every neighbor: Neighbor { layout.count(yard => yard.owner == :neighbor(neighbor)) <= 1 })
    and (every yard in layout {
      if yard.owner == :you { yard.wish is none and yard.thing is none }
    })
    and (any yard in layout { yard.wish is not none })
    and not layout[layout.size - 1].has_tall_fence
}

// The first limit that the layout breaks.
pub fn fault_of(layout: [Yard]) -> Fault? {
  claim (result is none) == is_within_limits(layout)

  if not (fewest_yards <= layout.size <= most_yards) { return :yard_count }
  if layout.count(yard => yard.owner == :you) != 1 { return :not_one_yours }
  repeated = Neighbor.all.first_where(neighbor => {
    layout.count(yard => yard.owner == :neighbor(neighbor)) > 1
  })

  if repeated is some(neighbor) { return :repeated(neighbor) }
  if layout.any(yard => yard.owner == :you and (yard.wish is not none or yard.thing is not none)) {
    return :yours_not_bare
  }

  if layout.all(yard => yard.wish is none) { return :no_wish }
  if layout[layout.size - 1].has_tall_fence { :fence_at_end } else { none }
}

pub fn Design.fault(self) -> Fault? {
  claim (result is none)
    == (1 <= unicode.grapheme_count(unicode.trim(@name)) <= 30 and is_within_limits(@layout))

  if not (1 <= unicode.grapheme_count(unicode.trim(@name)) <= longest_name) { return :name_length }
  fault_of(@layout)
}

// The street to play. It has no name, since that makes no difference to a game.
pub fn street_of(layout: [Yard]) -> Street {
  claim result.owners == layout.map(yard => yard.owner)
  claim result.wishes == layout.filter_map(wish_in)
  claim result.crop == result.wishes.map(wish => wish.heft)

  bare = Street { owners: layout.map(yard => yard.owner) }
  var props = List<Prop>()
  for number, yard in layout {
    if yard.thing is some(thing) { props.push(prop_for(bare, number, thing)) }
    if yard.has_tall_fence { props.push(tall_fence_after(bare, number)) }
  }

  wishes = layout.filter_map(wish_in)
  Street {
    ..bare,
    advice: "Nobody has mapped this street, but it can be won.",
    wishes,
    props,
    crop: wishes.map(wish => wish.heft),
  }
}

fn wish_in(yard: Yard) -> Wish? {
  :neighbor(neighbor) = yard.owner else return none
  Wish { neighbor, heft: try yard.wish }
}

fn prop_for(plan: Street, yard: Int, thing: Thing) -> Prop {
  x = match thing.place {
    :left => yard * plan.yard_width() + margin
    :middle => plan.middle_of(yard)
    :right => (yard + 1) * plan.yard_width() - margin
  }

  Prop { kind: thing.kind.prop, x }
}

fn tall_fence_after(plan: Street, yard: Int) -> Prop {
  Prop { kind: :tall_fence, x: plan.fences()[yard] }
}

// The layout of one of the 60 streets, or of one that was made.
pub fn layout_of(plan: Street) -> Layout {
  things = ThingKind.all.flat_map(kind => Place.all.map(place => Thing { kind, place }))
  List.filled_by(plan.owners.size, yard => Yard {
    owner: plan.owners[yard],
    wish: if plan.owners[yard] is :neighbor(neighbor) { plan.wish_of(neighbor) } else { none },
    thing: things.first_where(thing => plan.props.has(prop_for(plan, yard, thing))),
    has_tall_fence: yard + 1 < plan.owners.size and plan.props.has(tall_fence_after(plan, yard)),
  })
}
