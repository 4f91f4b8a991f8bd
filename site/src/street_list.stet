// The dialog in which you pick a street.
import icons { Icon }
import widgets/dialog { Dialog }
import ./art/people { Portrait }
import ./progress
import ./session
import ./town

pub view StreetList(on.close) {
  <Dialog class="street-list" aria-label="Streets" on.close={on.close()}>
    <header>
      <h2>"Pick a street"</h2>
      <span class="muted">"{progress.total_stars.with_noun("star", "stars")} so far"</span>
      <button class="ghost icon end" aria-label="Close" on.click={on.close()}>
        <Icon name={icons.x}/>
      </button>
    </header>
    <ol>
      for index, plan in town.streets key index {
        number = index + 1
        <li>
          <a
            href="/?street={number}"
            aria-current={if number == session.number { "page" }}
            on.click={on.close()}
          >
            <b>"{number}. {plan.name}"</b>
            <span class="faces">
              for yard, owner in plan.owners key yard { <Portrait person={owner}/> }
            </span>
            <Stars count={progress.stars_on(number)}/>
          </a>
        </li>
      }
    </ol>
  </Dialog>
}

view Stars(count: Int) {
  <span class="stars" role="img" aria-label="{count} of 3 stars">
    for i in 0..3 {
      <span class.earned={i < count}><Icon name={icons.star}/></span>
    }
  </span>
}
