// The lines that show where a zucchini went, or would go.
import ../flight { Flight }
import ../street { Owner }
import ../vector { Vector }
import ./looks

// The picture's y points down, and the rules' y points up.
pub fn at(point: Vector) -> Text { "{point.x.to_fixed(1)} {(-point.y).to_fixed(1)}" }

// Every other step is plenty for a smooth line.
pub fn through(points: [Vector]) -> Text {
  "M" + points.chunks(2).map(pair => at(pair[pair.size - 1])).join("L")
}

pub view Trail(points: List<Vector>, thrower: Owner) {
  <path class="trail" d={through(points)} stroke={looks.of(thrower).color}/>
}

// A throw that hasn't been made, with a pin where it would stop.
pub view Forecast(flown: Flight, thrower: Owner) {
  <g class="forecast" style.color={looks.of(thrower).color}>
    <path class="dots" d={through(flown.path)}/>
    <path
      class="pin"
      transform="translate({flown.rest.x} {-flown.rest.height})"
      d="M0 0l-8 -13a9.5 9.5 0 1 1 16 0z"
    />
  </g>
}

pub view AimArrow(from: Vector, to: Vector) {
  <g class="aim-arrow">
    <path d="M{at(from)}L{at(to)}"/>
    <g class="knob" transform="translate({at(to)})">
      <circle class="halo" r="20"/>
      <circle r="11"/>
      <circle r="3.5" fill="white" stroke="none"/>
    </g>
  </g>
}
