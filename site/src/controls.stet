// The basket, the sliders and the buttons under the street.
import icons { Icon }
import ./art/vegetable { VegetableIcon }
import ./hints
import ./neighbors { least_strength, widest_angle, your_best_strength }
import ./session
import ./words

pub view Controls() {
  <div class="controls">
    <Basket/>
    <AimSliders/>
    // This isn't `disabled`, so that it keeps the focus during a trip.
    <button class="primary throw" aria-disabled={not session.can_throw} on.click={session.throw()}>
      "Throw"
    </button>
    <div class="extras">
      <button
        class="ghost"
        aria-disabled={not session.can_throw or hints.is_stuck}
        on.click={hints.ask()}
      >
        <Icon name={icons.lightbulb}/>"Hint"
      </button>
      <button class="ghost" disabled={not session.can_undo} on.click={session.undo()}>
        <Icon name={icons.undo_2}/>"Undo"
      </button>
      <button class="ghost" on.click={session.start_over()}>
        <Icon name={icons.rotate_ccw}/>"Start over"
      </button>
    </div>
  </div>
}

view Basket() {
  <div class="basket" role="group" aria-label="Your basket">
    for number in session.basket {
      heft = session.game.crop[number].heft
      <button
        class="plain"
        aria-label="Zucchini {number + 1}, {heft.name}"
        aria-pressed={number == session.chosen}
        disabled={not session.can_throw}
        on.click={session.choose(number)}
      >
        <VegetableIcon heft={heft}/>
        {heft.name}
      </button>
    }
    if session.basket.is_empty() { <p>"The basket is empty."</p> }
  </div>
}

view AimSliders() {
  (angle, strength) = (Int(session.aim.angle), Int(session.aim.strength))

  <label>
    <span>"Angle " <b>{words.angle(angle)}</b></span>
    <input
      type="range"
      aria-label="Angle"
      aria-valuetext={words.angle(angle)}
      min={-widest_angle}
      max={widest_angle}
      value={angle}
      on.input={session.set_aim(value, session.aim.strength)}
    />
  </label>
  <label>
    <span>"Strength " <b>"{strength}"</b></span>
    <input
      type="range"
      aria-label="Strength"
      min={least_strength}
      max={your_best_strength}
      value={strength}
      on.input={session.set_aim(session.aim.angle, value)}
    />
  </label>
}
