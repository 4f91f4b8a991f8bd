// The people who live on the streets, and how each of them throws.

// Degrees from straight up. A negative angle leans to the left.
pub const widest_angle = 75
pub type Angle = Int where -widest_angle <= it <= widest_angle

pub const least_strength = 25
pub type Strength = Int where least_strength <= it <= 90

// You can't throw as hard as some of the neighbors, which is why you need them.
pub const your_best_strength = 60

pub data Aim { angle: Angle, strength: Strength }

// A neighbor's throw is a constant, so it's the same on every street and with every zucchini.
pub table Neighbor | title: Str | angle: Angle | strength: Strength {
  mabel            | "Mabel"    | 22           | 54
  gus              | "Gus"      | 48           | 62
  priya            | "Priya"    | 14           | 76
  otto             | "Otto"     | 42           | 78
  june             | "June"     | 35           | 47
  hank             | "Hank"     | -45          | 60
  lucia            | "Lucia"    | -16          | 72
  walt             | "Walt"     | -28          | 48
  noor             | "Noor"     | -40          | 76
}

pub fn Neighbor.aim(self) -> Aim { Aim { angle: @angle, strength: @strength } }
