import ./street { Across, Prop, PropKind }

// The only fence is at 600.
fn open_ground(props: List<Prop> = []) -> Street {
  Street { owners: [:you, :neighbor(:gus)], props }
}

fn with_prop(kind: PropKind, x: Across) -> Street { open_ground(props: [Prop { kind, x }]) }

fn lob(plan: Street, heft: Heft, x: Across, angle: Int, strength: Int) -> Flight {
  fly(plan, heft, Spot { x }, Aim { angle, strength })
}

fn first_touch(flight: Flight) -> Vector { flight.path[flight.bumps[0].step] }

test "a throw follows the textbook parabola" {
  // It leaves at 353.6 each way, from 45 above where it touches down. So it's in the air for
  // (353.6 + sqrt(353.6² + 2 × 900 × 45)) / 900 = 0.897 s, goes 317 along, and peaks at 54 + 69.
  flight = lob(open_ground(), :medium, 100, 45, 50)
  expect first_touch(flight).x.is_near(417.0, 3.0)
  expect (flight.path.map(point => point.y).max() else 0.0).is_near(123.4, 2.0)
}

test "a throw to the left mirrors one to the right" (heft: Heft) {
  right = lob(open_ground(), heft, 300, 20, 45).rest.x
  left = lob(open_ground(), heft, 300, -20, 45).rest.x
  expect right - 300 == 300 - left and right > 400
}

test "the heavier a zucchini is, the sooner it comes down" {
  [small, medium, giant] = Heft.all.map(heft => lob(open_ground(), heft, 100, 30, 50).rest.x) else {
    panic("there are three sizes")
  }

  expect small > medium + 40 and medium > giant + 40
}

test "a fence stops a low throw, and only a tall one stops a lob" {
  expect lob(open_ground(), :medium, 400, 75, 55).rest.x < 600
  expect lob(open_ground(), :medium, 400, 40, 55).rest.x > 600
  expect lob(with_prop(:tall_fence, 600), :medium, 400, 40, 55).rest.x < 600
}

test "a shed tips what lands on it down its roof" {
  expect lob(with_prop(:shed_left, 300), :giant, 200, 8, 68).rest.x < 262
  expect lob(with_prop(:shed_right, 300), :giant, 200, 8, 68).rest.x > 338
}

test "a trampoline sends a giant higher than it was thrown, and a small one lower" {
  for (heft, goes_higher) in [(Heft.giant, true), (Heft.small, false)] {
    landing = first_touch(lob(open_ground(), heft, 100, 15, 55)).x.to_int_clamped(0, 599)
    flight = lob(with_prop(:trampoline, landing), heft, 100, 15, 55)
    expect flight.bumps[0].surface == :mat
    heights = flight.path.map(point => point.y)
    step = flight.bumps[0].step
    expect ((heights[step..].max() else 0.0) > (heights[..step].max() else 0.0)) == goes_higher
  }
}

test "a zucchini that's thrown straight up from a trampoline comes to rest on it" (heft: Heft) {
  on_mat = Spot { x: 300, height: 26 }
  expect fly(with_prop(:trampoline, 300), heft, on_mat, Aim { angle: 0, strength: 50 }).rest
    == on_mat
}

test "a treetop drops what hits it" {
  flight = lob(with_prop(:tree, 300), :medium, 100, 40, 66)
  expect flight.bumps[0].surface == :leaves and flight.rest.x < 400
}

// No throw on the 60 streets does this, but Priya's can on a made one.
test "a zucchini that's wedged between a treetop and the end wall soon drops to the grass" {
  flight = lob(with_prop(:tree, 1120), :giant, 975, 14, 76)
  expect flight.rest == Spot { x: 1176 } and flight.path.size < 5 * steps_a_second
  expect flight.path[flight.path.size - 1].y.is_near(radius_of(:giant), 0.5)
}

test "every flight stays on the street, and stops where its path ends" (
  heft: Heft,
  aim: Aim,
  kind: PropKind,
  is_at_end: Bool,
) {
  flight = fly(with_prop(kind, 300), heft, Spot { x: if is_at_end { 1170 } else { 150 } }, aim)
  expect flight.path.all(point => 0.0 < point.x < 1200.0 and point.y > 0.0)
  expect flight.path.size < max_steps
  last = flight.path[flight.path.size - 1]
  expect last.x.is_near(F64(flight.rest.x), 0.5) and flight.rest.height is 0 | 26
}
