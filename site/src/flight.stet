// How a thrown zucchini flies, bounces and comes to rest. Nothing here is random or depends on the
// frame rate, so the same throw always ends on the same spot.
import ./neighbors { Aim }
import ./obstacles { Obstacle, Surface }
import ./street { Heft, Spot, Street }
import ./vector { Vector }

pub const steps_a_second = 120
const step_seconds = 1.0 / F64(steps_a_second)
const gravity = 900.0

// A thrower picks the zucchini up, and lets go of it this far above where it lay.
pub const hand_height = 54.0

// A zucchini that's on level ground and slower than this has stopped.
const resting_speed = 14.0

// A trampoline goes slack after this many bounces, or a giant would never come off it.
const lively_bounces = 2

// A zucchini that hangs in one place for this long is wedged between a treetop and the end wall.
const wedged_steps = steps_a_second / 2

// No flight should take this long. If one does, it ends on the grass below.
const max_steps = 15 * steps_a_second

// `pace` is the speed that a point of strength gives. `bounce` and `spring` are the shares of its
// speed that it keeps off the ground and off a trampoline. `grip` is how hard the grass slows it.
data Build { radius: F64, pace: F64, bounce: F64, spring: F64, grip: F64 }

table build_of(heft: Heft) -> Build {
  :small  => Build { radius: 7.0, pace: 11.0, bounce: 0.38, spring: 0.7, grip: 0.5 }
  :medium => Build { radius: 9.0, pace: 10.0, bounce: 0.28, spring: 0.9, grip: 0.6 }
  :giant  => Build { radius: 12.0, pace: 8.8, bounce: 0.15, spring: 1.2, grip: 0.8 }
}

pub fn radius_of(heft: Heft) -> F64 { build_of(heft).radius }

// A knock that's hard enough to see and hear.
pub data Bump { step: Int, surface: Surface }

// `path` has where the zucchini's middle is at each step.
pub data Flight { path: List<Vector>, bumps: List<Bump>, rest: Spot }

type Body {
  build: Build,
  position: Vector,
  velocity: Vector,
  springs: Int = 0,
  is_resting: Bool = false,
}

pub fn release_point(from: Spot) -> Vector {
  Vector { x: F64(from.x), y: F64(from.height) + hand_height }
}

pub fn fly(plan: Street, heft: Heft, from: Spot, aim: Aim) -> Flight {
  var solids = obstacles.of_street(plan)
  build = build_of(heft)
  velocity = vector.leaning(aim.angle) * (F64(aim.strength) * build.pace)
  var body = Body { build, position: release_point(from), velocity }
  var path: List<Vector> = [body.position], bumps = List<Bump>()
  for step in 1..=max_steps {
    if body.advance(solids) is some(surface) { bumps.push(Bump { step, surface }) }
    path.push(body.position)
    if body.is_resting { break }

    // It slips through the leaves, and drops straight down.
    if step % wedged_steps == 0 and is_still(path[step - wedged_steps..]) {
      solids.retain(solid => solid.surface != :leaves)
      body.velocity = Vector {}
    }
  }

  Flight { path, bumps, rest: body.spot() }
}

fn is_still(path: [Vector]) -> Bool { path.all(point => (point - path[0]).length() < 0.1) }

// Moves on by one step, and returns the surface that it hit hard, if any.
fn Body.advance(edit self, solids: [Obstacle]) -> Surface? {
  @velocity.y -= gravity * step_seconds
  @position += @velocity * step_seconds
  var bumped: Surface? = none
  for solid in solids {
    if @is_near(solid) and @collide(solid) > 60.0 { bumped = solid.surface }
  }

  bumped
}

// This quick test rules out nearly every obstacle.
fn Body.is_near(self, solid: Obstacle) -> Bool {
  reach = solid.radius + @build.radius
  solid.left.x - reach < @position.x < solid.right.x + reach
    and @position.y < max(solid.left.y, solid.right.y) + reach
}

// Bounces off the obstacle if it's touching it, and returns the speed of the impact.
fn Body.collide(edit self, solid: Obstacle) -> F64 {
  away = @position - solid.nearest_point(@position)
  distance = away.length()
  overlap = solid.radius + @build.radius - distance
  if overlap <= 0.0 or distance == 0.0 { return 0.0 }

  normal = away / distance
  @position += normal * overlap
  impact = -@velocity.dot(normal)
  if impact <= 0.0 { return 0.0 }

  if solid.surface == :mat and @springs < lively_bounces {
    @springs += 1
    @rebound(normal, impact, bounce: @build.spring, grip: 0.0)
  } else if solid.surface is :grass | :mat and normal.y > 0.999 {
    @rebound(normal, impact, bounce: @build.bounce, grip: @build.grip)
    @is_resting = @velocity.length() < resting_speed
  } else {
    @rebound(normal, impact, bounce: if solid.surface == :leaves { 0.1 } else { @build.bounce })

    // Nothing stays balanced on a fence or a treetop.
    if normal.y > 0.999 { @velocity.x += (8.0).copysign(normal.x) }
  }

  impact
}

fn Body.rebound(edit self, normal: Vector, impact: F64, bounce: F64 = 0.0, grip: F64 = 0.0) {
  push = impact * (1.0 + bounce)
  @velocity += normal * push

  // Only level surfaces have grip, so it acts along x.
  @velocity.x -= min(@velocity.x.abs(), grip * push).copysign(@velocity.x)
}

fn Body.spot(self) -> Spot {
  height = if @is_resting { @position.y - @build.radius } else { 0.0 }
  Spot {
    x: @position.x.round().to_int_clamped(0, street.width - 1),
    height: height.round().to_int_clamped(0, 100),
  }
}
