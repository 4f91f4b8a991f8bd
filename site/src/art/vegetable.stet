// A zucchini, lying level with its middle at the origin.
import ../flight
import ../street { Heft }

table rind(heft: Heft) -> Literal {
  :small  => "#7dbb3f"
  :medium => "#3f9440"
  :giant  => "#22693a"
}

pub view Vegetable(heft: Heft) {
  <g
    data-heft={heft.name}
    transform="scale({flight.radius_of(heft) / 10.0})"
    stroke-linecap="round"
  >
    <path d="M19 -3l7 -1.5v6l-7 -0.5z" fill="#c9c36a" stroke="#22301f" stroke-width="1.4"/>
    <path
      d="M-17 -8q17 3 33 1q6 1 6 6t-6 6q-15 5 -32 4q-9 -1 -9 -9t8 -8z"
      fill={rind(heft)}
      stroke="#22301f"
      stroke-width="1.6"
    />
    <path
      d="M-18 -3q16 2 34 0M-18 4q17 1 33 -2"
      fill="none"
      stroke="#e4f5b5"
      stroke-width="1.4"
      stroke-dasharray="7 3 2 3"
      opacity="0.75"
    />
  </g>
}

// The three sizes share one scale, so that they can be told apart.
pub view VegetableIcon(heft: Heft) {
  <svg class="vegetable-icon" viewBox="-34 -16 68 32" aria-hidden="true">
    <g transform="rotate(-10)"><Vegetable heft={heft}/></g>
  </svg>
}
