// Turns what your hand does into a throw that you're able to make.
import ./flight
import ./neighbors { Aim, least_strength, widest_angle, your_best_strength }
import ./street { Across, Street }
import ./vector { Vector }

// The arrow that you drag is this long for each point of strength.
const arrow_scale = 3.0

pub fn within_limits(angle: Int, strength: Int) -> Aim {
  claim result.strength <= your_best_strength
  claim if -widest_angle <= angle <= widest_angle { result.angle == angle }
  claim if least_strength <= strength <= your_best_strength { result.strength == strength }

  Aim {
    angle: angle.clamp(-widest_angle, widest_angle),
    strength: strength.clamp(least_strength, your_best_strength),
  }
}

pub fn arrow(aim: Aim) -> Vector {
  vector.leaning(aim.angle) * (F64(aim.strength) * arrow_scale)
}

// The aim whose arrow comes nearest to this one.
pub fn from_arrow(dragged: Vector) -> Aim {
  within_limits(
    dragged.x.atan2(dragged.y).to_degrees().round().to_int_clamped(),
    (dragged.length() / arrow_scale).round().to_int_clamped(),
  )
}

// An easy lob toward the longer part of the street.
pub fn to_begin(plan: Street) -> Aim {
  Aim { angle: if plan.home().x <= street.width / 2 { 30 } else { -30 }, strength: 44 }
}

// The binoculars begin where that lob would stop, which shows what they're for.
pub fn first_peek(plan: Street) -> Across {
  flight.fly(plan, plan.crop[0], plan.home(), to_begin(plan)).rest.x
}

test "dragging to an arrow's tip gives its aim" (aim: Aim) {
  yours = within_limits(aim.angle, aim.strength)
  expect from_arrow(arrow(yours)) == yours
}

expect from_arrow(Vector { x: -900.0, y: -40.0 }) == Aim { angle: -75, strength: 60 }
expect from_arrow(Vector {}) == Aim { angle: 0, strength: 25 }
