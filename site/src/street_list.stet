// The dialog in which you pick a street.
import icons { Icon }
import widgets/dialog { Dialog }
import ./arrival
import ./art/people { Portrait }
import ./design { Design }
import ./link
import ./my_streets
import ./progress
import ./street { Owner }
import ./town { StreetNumber, street_count }
import ./handmade

pub view StreetList(on.close, on.make, on.edit: Design) {
  task show_current_street { Window.scroll_into_view("current-street") }

  <Dialog class="street-list" aria-label="Streets" on.close={on.close()}>
    <header>
      <h2>"Pick a street"</h2>
      <span class="muted">"{progress.total_stars.with_noun("star", "stars")} so far"</span>
      <button class="make end" on.click={on.make()}>
        <Icon name={icons.pencil_ruler}/>"Make a street"
      </button>
      <button class="ghost icon" aria-label="Close" on.click={on.close()}>
        <Icon name={icons.x}/>
      </button>
    </header>
    <MyStreets on.leave={on.close()} on.edit={on.edit(value)}/>
    <h3>"In town"</h3>
    <Streets first={1} last={handmade.streets.size} on.leave={on.close()}/>
    <Outskirts on.leave={on.close()}/>
  </Dialog>
}

view MyStreets(on.leave, on.edit: Design) {
  <section class="mine" aria-label="My streets" tabindex="-1">
    <h3>"My streets"</h3>
    if my_streets.entries.is_empty() {
      <p class="about">"There are none yet. Make one, or keep one from a friend's link."</p>
    }
    <ol>
      for entry in my_streets.entries key link.write(entry.design) {
        made = entry.design
        <Card
          title={made.name}
          is_made
          address={link.address(made)}
          owners={made.layout.map(yard => yard.owner)}
          stars={progress.stars_on_layout(made.layout)}
          is_current={arrival.current?.design() == made}
          on.leave={on.leave()}
        >
          <div class="actions">
            <button class="ghost small" aria-label="Edit {made.name}" on.click={on.edit(made)}>
              "Edit"
            </button>
            <button
              class="ghost small"
              aria-label="Delete {made.name}"
              on.click={await ask_to_delete(made)}
            >
              "Delete"
            </button>
          </div>
        </Card>
      }
    </ol>
  </section>
}

fn ask_to_delete(take made: Design) {
  is_sure = await dialog.confirm(
    "Delete “{made.name}”?",
    detail: "Its link will go on working, and its stars are kept.",
    accept: "Delete",
    is_destructive: true,
  )

  if is_sure { my_streets.delete(made) }
}

view Outskirts(on.leave) {
  first = handmade.streets.size + 1
  next = min(progress.first_unfinished(first), street_count)

  <h3>"Out of town"</h3>
  <p class="about">
    "Streets {first} to {street_count} are out of town, and harder. "
    <a href={town.address(next)} on.click={on.leave()}>"Go to number {next}"</a>
  </p>
  <Streets first={first} last={street_count} on.leave={on.leave()}/>
}

view Streets(first: StreetNumber, last: StreetNumber, on.leave) {
  <ol start={first}>
    for number in first..=last {
      listing = town.listing_at(number)
      <Card
        title="{number}. {listing.name}"
        address={town.address(number)}
        owners={listing.owners}
        stars={progress.stars_on(number)}
        is_current={arrival.current == :numbered(number)}
        on.leave={on.leave()}
      />
    }
  </ol>
}

// One street in the list. `children` go under its link.
view Card(
  title: Str,
  address: Href,
  owners: [Owner],
  stars: Int,
  is_current: Bool,
  is_made: Bool = false,
  children: view() = view() {},
  on.leave,
) {
  <li id={if is_current { "current-street" }}>
    <a href={address} aria-current={if is_current { "page" }} on.click={on.leave()}>
      <b class.made-name={is_made}>{title}</b>
      <Faces owners={owners}/>
      <Stars count={stars}/>
    </a>
    children()
  </li>
}

view Faces(owners: [Owner]) {
  <span class="faces">
    for yard, owner in owners key yard { <Portrait person={owner}/> }
  </span>
}

view Stars(count: Int) {
  <span class="stars" role="img" aria-label="{count} of 3 stars">
    for i in 0..3 {
      <span class.earned={i < count}><Icon name={icons.star}/></span>
    }
  </span>
}
