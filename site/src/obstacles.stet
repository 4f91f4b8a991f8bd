// The solid parts of a street. The pictures are drawn from these same measurements.
import ./street { Across, Prop, PropKind, Spot, Street }
import ./vector { Vector }

pub const fence_height = 58.0
pub const tall_fence_height = 150.0
pub const end_wall_width = 12.0

pub const shed_half_width = 38.0
pub const shed_low_eave = 60.0
pub const shed_high_eave = 100.0

pub const trampoline_half_width = 40.0
pub const trampoline_height = 26.0

pub const treetop_height = 190.0
pub const treetop_radius = 52.0

// Boards are thick enough that the fastest zucchini can't pass through one in a single step.
const board = 4.0

// A board's rounded end is level enough to lie on for this far past its flat top.
const overhang = 1.0

pub type Surface = grass | wood | mat | leaves

// An obstacle is everything within `radius` of the line from `left` to `right`.
pub data Obstacle { left: Vector, right: Vector, radius: F64 = board, surface: Surface = :wood }

pub fn Obstacle.nearest_point(self, to: Vector) -> Vector {
  along = @right - @left
  length_squared = along.dot(along)
  if length_squared == 0.0 { return @left }
  @left + along * ((to - @left).dot(along) / length_squared).clamp(0.0, 1.0)
}

pub fn of_street(plan: Street) -> List<Obstacle> {
  far_end = F64(street.width)
  lawn = Obstacle {
    left: Vector { x: 0.0, y: -50.0 },
    right: Vector { x: far_end, y: -50.0 },
    radius: 50.0,
    surface: :grass,
  }

  ends = [0.0, far_end].map(x => Obstacle { ..post(x, 10_000.0), radius: end_wall_width })
  fences = plan.fences().map(x => post(F64(x), fence_height))
  ends + fences + plan.props.flat_map(of_prop) + [lawn]
}

fn of_prop(prop: Prop) -> List<Obstacle> {
  x = F64(prop.x)
  match prop.kind {
    :shed_left => block(x, shed_half_width, shed_low_eave, shed_high_eave, :wood)
    :shed_right => block(x, shed_half_width, shed_high_eave, shed_low_eave, :wood)
    :trampoline => block(x, trampoline_half_width, trampoline_height, trampoline_height, :mat)
    :tall_fence => [post(x, tall_fence_height)]
    :tree => {
      // Only the treetop is in the way, since the trunk stands at the back of the yard.
      middle = Vector { x, y: treetop_height }
      [Obstacle { left: middle, right: middle, radius: treetop_radius, surface: :leaves }]
    }
  }
}

fn post(x: F64, height: F64) -> Obstacle {
  Obstacle { left: Vector { x }, right: Vector { x, y: height - board } }
}

// A top and two walls. The top comes first, so that it's what a corner bounces like.
fn block(x: F64, half_width: F64, left_top: F64, right_top: F64, top: Surface) -> List<Obstacle> {
  left_wall = post(x - half_width + board, left_top)
  right_wall = post(x + half_width - board, right_top)
  [Obstacle { left: left_wall.right, right: right_wall.right, surface: top }, left_wall, right_wall]
}

// Where a zucchini would lie at x. That's none if a shed, a fence or a wall is in the way.
pub fn resting_place(plan: Street, x: Across, radius: F64) -> Spot? {
  prop = plan.props.first_where(prop => {
    F64((prop.x - x).abs()) <= half_width(prop.kind) - board + overhang
  })

  if prop?.kind is some(:shed_left | :shed_right) { return none }
  if prop?.kind == :trampoline {
    return Spot { x, height: trampoline_height.to_int_clamped() }
  }

  middle = Vector { x: F64(x), y: radius }
  is_blocked = of_street(plan).any(solid => {
    solid.surface == :wood
      and (middle - solid.nearest_point(middle)).length() < solid.radius + radius - 0.5
  })

  if is_blocked { none } else { Spot { x } }
}

table half_width(kind: PropKind) -> F64 {
  :shed_left or :shed_right => shed_half_width
  :trampoline               => trampoline_half_width
  :tree or :tall_fence      => 0.0
}
