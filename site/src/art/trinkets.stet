// The small things that people hold, and the bubbles over their heads.
import ../flight
import ../street { Heft }
import ./vegetable { Vegetable }

pub view Basket(hefts: List<Heft>) {
  <g stroke="#2c2a33" stroke-width="1.6" stroke-linejoin="round">
    for i, heft in hefts key i {
      // More than three are packed closer, so that they stay inside the street.
      offset = F64(i * 2 - (hefts.size - 1)) * 2.0 / F64(max(hefts.size - 1, 2))
      <g
        class="zucchini"
        transform="translate({offset * 3.0} -4) rotate({offset * 8.0 - 90.0}) translate({flight.radius_of(heft) * 2.6})"
      >
        <Vegetable heft={heft}/>
      </g>
    }
    <path d="M-22 -22h44l-5 22h-34z" fill="#dfb571"/>
    <path d="M-20 -14h40M-18 -7h36M-8 -22l1 22M8 -22l-1 22" stroke="#a9763f" stroke-width="1.2"/>
  </g>
}

pub view Balloon() {
  <g class="balloon" stroke="#2c2a33" stroke-width="1.4">
    <path d="M0 0q-5 -16 0 -34" fill="none"/>
    <path d="M-3 -32l3 -5c-26 -10 -22 -42 0 -42s26 32 0 42l3 5z" fill="#ef5350"/>
    <path
      d="M-10 -62q2 -9 9 -10"
      fill="none"
      stroke="white"
      stroke-width="2.5"
      stroke-linecap="round"
    />
  </g>
}

pub view WishBubble(heft: Heft) {
  <g class="wish {heft.name}" fill="white" stroke="#2c2a33" stroke-width="1.4">
    <circle cx="9" cy="-88" r="2.5"/>
    <circle cx="14" cy="-97" r="4"/>
    <rect x="-30" y="-156" width="84" height="53" rx="24"/>
    <g transform="translate(12 -136)"><Vegetable heft={heft}/></g>
    <text
      x="12"
      y="-110"
      fill="#2c2a33"
      stroke="none"
      font-size="13"
      font-weight="600"
      text-anchor="middle"
    >
      "{heft.name}?"
    </text>
  </g>
}

pub view Heart() {
  <path
    class="heart"
    d="M0 -88c-20 -13 -9 -27 0 -17c9 -10 20 4 0 17z"
    fill="#ef5374"
    stroke="#2c2a33"
    stroke-width="1.4"
  />
}

// The mark of a neighbor who would recognize the zucchini in your hand.
pub view WatchfulEye() {
  <g class="watchful" transform="translate(0 -102)" stroke="#2c2a33" stroke-width="1.4">
    <circle r="15" fill="#d8402f"/>
    <path d="M-11 0q11 -13 22 0q-11 13 -22 0z" fill="white" stroke="none"/>
    <circle r="3.5" fill="#2c2a33"/>
  </g>
}
