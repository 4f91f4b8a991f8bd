// The binoculars under the street, which show how a yard's owner would throw from any spot.
import icons { Icon }
import ./art/arcs { Forecast }
import ./outlook
import ./session
import ./street
import ./words

live outlook_there = outlook.at(session.game, session.chosen, session.peek_x)

pub view PeekBar() {
  across = F64(session.peek_x) * 100.0 / F64(street.width)
  caption = if session.can_throw {
    words.prediction(@outlook_there, session.chosen_heft)
  } else {
    ""
  }

  <div class="peek" class.resting={not session.can_throw}>
    <input
      type="range"
      aria-label="Peek along the street"
      aria-valuetext={caption}
      min="0"
      max={street.width - 1}
      value={Int(session.peek_x)}
      on.input={session.peek_at(value)}
    />
    <span class="thumb" style.left="{across}%"><Icon name={icons.binoculars}/></span>
    if across < 50.0 {
      <p class="caption" style.left="{across}%">{caption}</p>
    } else {
      <p class="caption on-left" style.right="{100.0 - across}%">{caption}</p>
    }
  </div>
}

// This part is drawn in the picture of the street.
pub view PeekedThrow() {
  <g class="peeked">
    <path class="sight-line" d="M{session.peek_x} 30V-54"/>
    if @outlook_there is :thrown(thrower, flown, _) {
      <Forecast flown={flown} thrower={:neighbor(thrower)}/>
    }
  </g>
}
