// The dialog in which you make a street. Nothing outside it changes until you save.
import icons { Icon }
import unicode
import widgets/dialog { AlertDialog }
import ./actors { Residents }
import ./arrival
import ./art/scenery { Backdrop, Yards, soil_depth }
import ./design { Design, Yard }
import ./draft { Draft }
import ./my_streets { Failure }
import ./shelf
import ./street
import ./trial { Trial }
import ./words
import ./yard_fields { YardList }

// The picture leaves out the empty sky above the treetops.
const picture_height = 260

// `edited` is the one in My streets that saving replaces.
pub view Editor(start: Design, edited: Design?, on.cancel, on.save) {
  var name = start.name
  var yards = Draft(start.layout)
  var last_trial: Trial? = none
  var refused: Design? = none  // The browser wouldn't save this one.

  live layout = @yards.layout()
  live made = Design { name: unicode.trim(@name), layout: @layout }

  // The last trial says nothing once the layout has changed.
  live finished: Trial? = if @last_trial?.layout == @layout { @last_trial } else { none }
  live playable = @finished?.playable(@name)
  live has_room = shelf.rank_for(my_streets.entries, @made, edited) is not none

  task try_to_win {
    run while design.fault_of(@layout) is none
    restart on @layout

    var trial = Trial(@layout)
    while not trial.is_over() {
      _ = await Window.next_frame()
      trial.step()
    }

    @last_trial = trial
  }

  fn save() {
    ready = @playable else return
    my_streets.save(ready, edited: edited) catch failure {
      if failure == :browser_refused { @refused = @made }
      return
    }

    arrival.play(ready)
    on.save()
  }

  title = if edited is none { "Make a street" } else { "Edit a street" }

  <AlertDialog class="editor" role="dialog" aria-label={title} on.close={on.cancel()}>
    <header>
      <h2>{title}</h2>
      <label class="name">"Name" <input autocomplete="off" value={edit @name}/></label>
      <button aria-disabled={not @yards.can_add()} on.click={@yards.add()}>
        <Icon name={icons.plus}/>"Add a yard"
      </button>
    </header>
    <Preview layout={@layout}/>
    <YardList yards={edit @yards}/>
    <footer>
      <div class="findings" role="status">
        <Finding layout={@layout} finished={@finished}/>
        if @made.fault() == :name_length { <p class="danger">{words.limit(:name_length)}</p> }
        if not @has_room { <p class="danger">{words.not_saved(Failure.no_room)}</p> }
        if @refused == @made {
          <p class="danger">{words.not_saved(Failure.browser_refused)}</p>
        }
      </div>
      <button on.click={on.cancel()}>"Cancel"</button>
      <button class="primary" disabled={@playable is none or not @has_room} on.click={save()}>
        "Save and play"
      </button>
    </footer>
  </AlertDialog>
}

view Preview(layout: [Yard]) {
  live plan = design.street_of(layout)

  <svg
    class="preview"
    viewBox="0 {-picture_height} {street.width} {picture_height + soil_depth}"
    role="img"
    aria-label="The street that you're making"
  >
    <Backdrop plan={@plan}/>
    <Yards plan={@plan}/>
    <Residents plan={@plan}/>
  </svg>
}

view Finding(layout: [Yard], finished: Trial?) {
  if design.fault_of(layout) is some(fault) {
    <p class="danger">{words.limit(fault)}</p>
  } else if finished is some(trial) {
    if trial.is_won() {
      <p class="success">"This street can be won"</p>
    } else {
      <p class="danger">{words.out_of_reach(trial.unfilled())}</p>
    }
  } else {
    <p class="muted">"Working out whether it can be won…"</p>
  }
}
