// The parts of the picture that stay still. The grass is at y = 0, and up is negative. Whatever a
// zucchini can hit has an outline, and the background has none.
import ../obstacles
import ../street { Prop, Street }
import ../vector
import ./looks

pub const sky_height = 430
pub const soil_depth = 16

pub view Backdrop(plan: Street) {
  <linearGradient id="sky" x2="0" y2="1">
    <stop stop-color="#a5d8ee"/>
    <stop offset="0.75" stop-color="#f3f6dc"/>
  </linearGradient>
  <rect y={-sky_height} width={street.width} height={sky_height} fill="url(#sky)"/>
  <circle cx="1060" cy="-350" r="62" fill="#fff6c9" opacity="0.45"/>
  <circle cx="1060" cy="-350" r="38" fill="#fff3b0"/>
  for i, (x, y, scale) in [(130, -330, 1.0), (520, -388, 0.6), (900, -235, 0.7)] key i {
    <g transform="translate({x} {y}) scale({scale})">
      <path
        class="cloud"
        d="M-60 0a20 20 0 0 1 18 -26a30 30 0 0 1 56 -8a22 22 0 0 1 34 12a12 12 0 0 1 8 22z"
      />
    </g>
  }
  <path d="M0 -130q170 -75 360 -15t420 -25t420 20V0H0z" fill="#d3e6c3"/>
  <path d="M0 -85q260 -45 560 -8t640 -12V0H0z" fill="#c0dda6"/>
  for yard, owner in plan.owners key yard {
    <g transform="translate({plan.middle_of(yard)} -52)">
      <House color={looks.of(owner).color} style={yard % 3}/>
    </g>
  }
  <path d="M0 -54H1200V0H0z" fill="#b2d68f"/>
}

view House(color: Literal, style: Int) {
  height = [62, 84, 70][style]

  <g class="house" style.color={color}>
    <rect class="roof" x="22" y={-height - 44} width="13" height="36"/>
    <rect class="wall" x="-54" y={-height} width="108" height={height}/>
    if style == 2 {
      <path class="roof" d="M-63 {-height}l22 -34h82l22 34z"/>
    } else {
      <path class="roof" d="M-64 {-height}l64 -46l64 46z"/>
    }
    <rect class="roof" x="-10" y="-36" width="20" height="36" rx="3"/>
    for x in [-42, 22] {
      <rect class="window" x={x} y={-height + 14} width="20" height="22" rx="2"/>
    }
    <path class="shrub" d="M-78 0a15 15 0 0 1 14 -22a14 14 0 0 1 24 8a9 9 0 0 1 6 14z"/>
    <path class="shrub" d="M44 0a12 12 0 0 1 14 -17a11 11 0 0 1 16 17z"/>
  </g>
}

pub view Yards(plan: Street) {
  for x in plan.fences() { <DistantPickets x={x}/> }
  <g class="solid">
    for x in plan.fences() { <Fence x={x} height={obstacles.fence_height}/> }
    for i, prop in plan.props key i { <Fixture prop={prop}/> }
    for x in [0, street.width] {
      <g transform="translate({x})"><EndWall/></g>
    }
    <rect x="-5" width={street.width + 10} height={soil_depth + 5} fill="#6fae45"/>
  </g>
  <path class="turf" d="M0 8H1200"/>
}

// The rest of a fence, which runs back toward the houses.
view DistantPickets(x: Int) {
  for depth in [6, 5, 4, 3, 2, 1] {
    <path
      class="picket"
      transform="translate({x + depth * 7} {-depth * 8}) scale({1.0 - F64(depth) * 0.08})"
      d="M-5 0V-48l5 -8l5 8V0z"
    />
  }
}

view Fence(x: Int, height: F64) {
  <g class="fence" transform="translate({x})">
    <path d="M-5 0V{8.0 - height}l5 -8l5 8V0z" fill="#fffaf0"/>
    for i, y in [0.25, 0.68] key i {
      <rect x="-7" y={-height * y} width="14" height="5" rx="1" fill="#e5d5b5"/>
    }
  </g>
}

view EndWall() {
  half = obstacles.end_wall_width

  // A phone shows more sky than the picture has.
  height = sky_height * 3

  <rect x={-half} y={-height} width={half * 2.0} height={height} fill="#c9805c"/>
  <path class="mortar" d="M0 0V{-height}" stroke-width={half * 2.0 - 2.0}/>
}

view Fixture(prop: Prop) {
  <g class="prop {prop.kind.name}" transform="translate({prop.x})">
    match prop.kind {
      :shed_left => <Shed/>
      :shed_right => <g transform="scale(-1 1)"><Shed/></g>
      :trampoline => <Trampoline/>
      :tree => <Tree/>
      :tall_fence => <Fence x={0} height={obstacles.tall_fence_height}/>
    }
  </g>
}

view Shed() {
  (half, low, high) = (obstacles.shed_half_width, obstacles.shed_low_eave, obstacles.shed_high_eave)

  <path d="M{-half} 0V{4.0 - low}L{half} {4.0 - high}V0z" fill="#c08a54"/>
  <path class="planks" d="M-24 0V-60M-10 0V-68M4 0V-76M18 0V-82"/>
  <rect x="2" y="-52" width="26" height="52" fill="#8c5b34"/>
  <rect x="-28" y="-44" width="18" height="16" fill="#d6edf5"/>
  <path
    d="M{-half - 3.0} {2.0 - low}L{half + 2.0} {-2.0 - high}v9L{-half - 3.0} {11.0 - low}z"
    fill="#6c7a89"
  />
}

view Trampoline() {
  (half, top) = (obstacles.trampoline_half_width, -obstacles.trampoline_height)

  <rect
    x={3.0 - half}
    y={top}
    width={half * 2.0 - 6.0}
    height={-top}
    fill="#28324a"
    opacity="0.25"
  />
  <path d="M{4.0 - half} {top}V0M{half - 4.0} {top}V0M-12 {top}V0M12 {top}V0" stroke-width="3"/>
  <rect x={-half} y={top} width={half * 2.0} height="9" rx="4.5" fill="#2f9be0"/>
  <rect x={12.0 - half} y={top} width={half * 2.0 - 24.0} height="4" rx="2" fill="#28324a"/>
}

view Tree() {
  (top, radius) = (-obstacles.treetop_height, obstacles.treetop_radius)

  <path d="M-11 -24q6 -50 5 {top + 50.0}h12q-1 90 5 {-top - 50.0}z" fill="#b39a76" stroke="none"/>
  <path d={scalloped_circle(top, radius - 4.0)} fill="#4f9a4a"/>
  for i, (x, y) in [(-26, -14), (8, -28), (20, 4), (-12, 18), (-2, -4)] key i {
    <path class="leaves" d="M{x - 8} {top + F64(y)}q4 8 9 2q5 6 9 -2"/>
  }
}

fn scalloped_circle(middle_y: F64, radius: F64) -> Text {
  corners = List.filled_by(13, i => vector.leaning(i * 30) * radius)
  "M" + corners.map(corner => "{corner.x} {middle_y - corner.y}").join("A16 16 0 0 1 ")
}
