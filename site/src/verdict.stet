// The card that appears over the street when it's won or lost.
import icons { Icon }
import router
import ./game { max_homecomings }
import ./hints
import ./session
import ./stars { Star }
import ./town { StreetNumber, street_count }

pub view Verdict() {
  match session.game.standing() {
    :playing => {
      if hints.is_stuck and session.can_throw {
        <Defeat heading="No route left">
          "Every way to empty the basket needs someone who would send it home."
        </Defeat>
      }
    }
    :won => {
      <Confetti/>
      <Victory/>
    }
    :lost => {
      <Defeat heading="It's zucchini for dinner">
        "{max_homecomings} throws came home, and the whole street is on to you."
      </Defeat>
    }
  }
}

view Victory() {
  <section class="verdict" aria-label="Result">
    <h2>"Not a zucchini left!"</h2>
    <ul>
      for star in Star.all {
        is_earned = session.stars_earned.has(star)
        <li class.earned={is_earned}>
          <Icon name={icons.star}/>
          if not is_earned { <span class="sr-only">"Missed: "</span> }
          {star.label}
        </li>
      }
    </ul>
    if session.venue == :numbered(street_count) {
      <p>"That was the last street. See you next summer."</p>
    }
    <footer>
      <button on.click={session.start_over()}>"Play again"</button>
      if session.venue is :numbered(number) and StreetNumber.of(number + 1) is some(next) {
        <button class="primary" autofocus on.click={router.push(town.address(next))}>
          "Next street"
        </button>
      }
    </footer>
  </section>
}

// The card takes the focus, and not a button, since it can appear just as you press Enter.
view Defeat(heading: Str, children: view()) {
  <section class="verdict" aria-label="Result" tabindex="-1" autofocus>
    <h2>{heading}</h2>
    <p>children()</p>
    <footer>
      <button on.click={session.undo()}>"Undo the last throw"</button>
      <button class="primary" on.click={session.start_over()}>"Try again"</button>
    </footer>
  </section>
}

view Confetti() {
  <div class="confetti" aria-hidden="true">
    for i in 0..36 {
      <i
        style.left="{i * 37 % 100}%"
        style.animation-delay="{i * 53 % 900}ms"
        style.background-color="hsl({i * 47 % 360} 75% 60%)"
      ></i>
    }
  </div>
}
