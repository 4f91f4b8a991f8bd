// The dialog in which you pick a street.
import icons { Icon }
import widgets/dialog { Dialog }
import ./art/people { Portrait }
import ./progress
import ./session
import ./town { street_count }
import ./handmade

pub view StreetList(on.close) {
  <Dialog class="street-list" aria-label="Streets" on.close={on.close()}>
    <header>
      <h2>"Pick a street"</h2>
      <span class="muted">"{progress.total_stars.with_noun("star", "stars")} so far"</span>
      <button class="ghost icon end" aria-label="Close" on.click={on.close()}>
        <Icon name={icons.x}/>
      </button>
    </header>
    <ol>
      for index, plan in handmade.streets key index {
        number = index + 1
        <li>
          <a
            href="/?street={number}"
            aria-current={if number == session.number { "page" }}
            on.click={on.close()}
          >
            <b>"{number}. {plan.name}"</b>
            <span class="faces">
              for yard, owner in plan.owners key yard { <Portrait person={owner}/> }
            </span>
            <Stars count={progress.stars_on(number)}/>
          </a>
        </li>
      }
    </ol>
    <Outskirts on.leave={on.close()}/>
  </Dialog>
}

view Outskirts(on.leave) {
  first = handmade.streets.size + 1
  next = min(progress.first_unfinished(first), street_count)

  <p class="outskirts">
    "Streets {first} to {street_count} are out of town, and harder. "
    <a href="/?street={next}" on.click={on.leave()}>"Go to number {next}"</a>
  </p>
}

view Stars(count: Int) {
  <span class="stars" role="img" aria-label="{count} of 3 stars">
    for i in 0..3 {
      <span class.earned={i < count}><Icon name={icons.star}/></span>
    }
  </span>
}
