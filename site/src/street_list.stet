// The dialog in which you pick a street.
import icons { Icon }
import widgets/dialog { Dialog }
import ./art/people { Portrait }
import ./progress
import ./session
import ./town { StreetNumber, street_count }
import ./handmade

pub view StreetList(on.close) {
  task show_current_street {
    if session.number is some(number) { Window.scroll_into_view("street-{number}") }
  }

  <Dialog class="street-list" aria-label="Streets" on.close={on.close()}>
    <header>
      <h2>"Pick a street"</h2>
      <span class="muted">"{progress.total_stars.with_noun("star", "stars")} so far"</span>
      <button class="ghost icon end" aria-label="Close" on.click={on.close()}>
        <Icon name={icons.x}/>
      </button>
    </header>
    <Streets first={1} last={handmade.streets.size} on.leave={on.close()}/>
    <Outskirts on.leave={on.close()}/>
  </Dialog>
}

view Outskirts(on.leave) {
  first = handmade.streets.size + 1
  next = min(progress.first_unfinished(first), street_count)

  <h3>"Out of town"</h3>
  <p class="outskirts">
    "Streets {first} to {street_count} are out of town, and harder. "
    <a href="/?street={next}" on.click={on.leave()}>"Go to number {next}"</a>
  </p>
  <Streets first={first} last={street_count} on.leave={on.leave()}/>
}

view Streets(first: StreetNumber, last: StreetNumber, on.leave) {
  <ol start={first}>
    for number in first..=last {
      listing = town.listing_at(number)
      <li>
        <a
          id="street-{number}"
          href="/?street={number}"
          aria-current={if number == session.number { "page" }}
          on.click={on.leave()}
        >
          <b>"{number}. {listing.name}"</b>
          <span class="faces">
            for yard, owner in listing.owners key yard { <Portrait person={owner}/> }
          </span>
          <Stars count={progress.stars_on(number)}/>
        </a>
      </li>
    }
  </ol>
}

view Stars(count: Int) {
  <span class="stars" role="img" aria-label="{count} of 3 stars">
    for i in 0..3 {
      <span class.earned={i < count}><Icon name={icons.star}/></span>
    }
  </span>
}
