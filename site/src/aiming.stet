// Turns what your hand does into a throw that you're able to make.
import ./neighbors { Aim, least_strength, widest_angle, your_best_strength }
import ./street { Street }
import ./vector { Vector }

// The arrow that you drag is this long for each point of strength.
const arrow_scale = 3.0

pub fn within_limits(angle: Int, strength: Int) -> Aim {
  claim result.strength <= your_best_strength
  claim if -widest_angle <= angle <= widest_angle { result.angle == angle }
  claim if least_strength <= strength <= your_best_strength { result.strength == strength }

  Aim {
    angle: angle.clamp(-widest_angle, widest_angle),
    strength: strength.clamp(least_strength, your_best_strength),
  }
}

pub fn arrow(aim: Aim) -> Vector {
  vector.leaning(aim.angle) * (F64(aim.strength) * arrow_scale)
}

// The aim whose arrow comes nearest to this one.
pub fn from_arrow(dragged: Vector) -> Aim {
  within_limits(
    dragged.x.atan2(dragged.y).to_degrees().round().to_int_clamped(),
    (dragged.length() / arrow_scale).round().to_int_clamped(),
  )
}

// An easy lob toward the longer part of the street.
pub fn to_begin(plan: Street) -> Aim {
  Aim { angle: if plan.home().x <= street.width / 2 { 30 } else { -30 }, strength: 44 }
}

test "dragging to an arrow's tip gives its aim" (aim: Aim) {
  yours = within_limits(aim.angle, aim.strength)
  expect from_arrow(arrow(yours)) == yours
}

expect from_arrow(Vector { x: -900.0, y: -40.0 }) == Aim { angle: -75, strength: 60 }
expect from_arrow(Vector {}) == Aim { angle: 0, strength: 25 }
