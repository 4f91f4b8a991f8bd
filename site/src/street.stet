// The plan of a street: whose yards it has, what stands in them, and who wants a zucchini.
import ./neighbors { Neighbor }

// Every street is this wide, and its yards share that equally.
pub const width = 1200

pub type Across = Int where 0 <= it < width

// A place where a zucchini can rest. `height` is that of whatever it lies on, so 0 is the grass.
pub data Spot { x: Across, height: Int = 0 }

// The size of a zucchini, which is also its weight.
pub type Heft = small | medium | giant

pub data Wish { neighbor: Neighbor, heft: Heft }

// A shed is named for the side that its roof tips things toward.
pub type PropKind = shed_left | shed_right | trampoline | tree | tall_fence

pub data Prop { kind: PropKind, x: Across }

pub type Owner = you | neighbor(Neighbor)
pub type Owners = List<Owner> where 2 <= it.size <= 6

pub data Street {
  name: Text = "",
  advice: Text = "",
  owners: Owners,  // There's one for each yard, from left to right.
  wishes: List<Wish> = [],
  props: List<Prop> = [],
  crop: List<Heft> = [],  // What's in the basket to begin with.
}

pub fn Street.yard_width(self) -> Int {
  claim result * @owners.size == width

  width / @owners.size
}

// Returns the number of the yard that x is in. The line of a fence belongs to the yard on its
// right.
pub fn Street.yard_at(self, x: Across) -> Int {
  claim 0 <= result < @owners.size
  claim result * @yard_width() <= x < (result + 1) * @yard_width()

  x * @owners.size / width
}

pub fn Street.owner_at(self, spot: Spot) -> Owner {
  claim every yard, owner in @owners {
    if yard * @yard_width() <= spot.x < (yard + 1) * @yard_width() { result == owner }
  }

  @owners[@yard_at(spot.x)]
}

pub fn Street.middle_of(self, yard: Int) -> Int { yard * @yard_width() + @yard_width() / 2 }

// Where you stand to throw.
pub fn Street.home(self) -> Spot {
  claim @owner_at(result) == :you and result.height == 0

  yard = @owners.find(:you) else panic("a street has to have a yard of yours")
  Spot { x: @middle_of(yard) }
}

// Where each fence between two yards stands.
pub fn Street.fences(self) -> List<Int> {
  claim result.size == @owners.size - 1
  claim every i, x in result {
    0 < x < width and @yard_at(x - 1) == i and @yard_at(x) == i + 1
  }

  List.filled_by(@owners.size - 1, i => (i + 1) * @yard_width())
}

pub fn Street.wish_of(self, neighbor: Neighbor) -> Heft? {
  claim if result is some(heft) {
    @wishes.has(Wish { neighbor, heft })
  } else {
    every wish in @wishes { wish.neighbor != neighbor }
  }

  @wishes.first_where(wish => wish.neighbor == neighbor)?.heft
}
