// The picture of the street.
import ./art/people { Figure }
import ./art/scenery { Backdrop, Yards, sky_height, soil_depth }
import ./street { Street }

pub view Stage(plan: Street) {
  <svg
    class="stage"
    viewBox="0 {-sky_height} {street.width} {sky_height + soil_depth}"
    role="img"
    aria-label="The street"
  >
    <Backdrop plan={plan}/>
    <Yards plan={plan}/>
    for yard, owner in plan.owners key yard {
      <g transform="translate({plan.middle_of(yard)})"><Figure person={owner}/></g>
    }
  </svg>
}
