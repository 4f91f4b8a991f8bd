// The editor's controls for its yards.
import icons { Icon }
import extra/sortable { Sortable }
import ./art/people { Portrait }
import ./design { Place, Thing, ThingKind, Yard }
import ./draft { Draft }
import ./neighbors { Neighbor }
import ./street { Heft, Owner }
import ./words

pub view YardList(edit yards: Draft) {
  <Sortable
    class="yards"
    items={@yards.plots}
    id={plot => plot.id}
    name={plot => words.yard(plot.yard.owner)}
    label="Yards, from left to right"
    flow={:across}
    by_handle_only
    on.move={@yards.move(value)}
  >
    view row(plot) {
      number = (@yards.plots.find_where(other => other.id == plot.id) else return) + 1
      <div class="yard" role="group" aria-label="Yard {number}">
        <div class="title">
          <b>"Yard {number}"</b>
          <button
            class="ghost icon small"
            aria-label="Remove yard {number}"
            title="Remove this yard"
            disabled={not @yards.can_remove()}
            on.click={@yards.remove(plot.id)}
          >
            <Icon name={icons.trash}/>
          </button>
        </div>
        <Fields
          number={number}
          yard={plot.yard}
          is_last={number == @yards.plots.size}
          on.change={@yards.change(plot.id, value)}
        />
      </div>
    }
  </Sortable>
}

view Fields(number: Int, yard: Yard, is_last: Bool, on.change: Yard) {
  <div class="owner">
    <Portrait person={yard.owner}/>
    <select
      aria-label="Owner of yard {number}"
      value={if yard.owner is :neighbor(neighbor) { neighbor.name } else { "you" }}
      on.change={on.change(Yard { ..yard, owner: owner_named(value) })}
    >
      <option value="you">"You"</option>
      for neighbor in Neighbor.all { <option value={neighbor.name}>{neighbor.title}</option> }
    </select>
  </div>
  if yard.owner is :neighbor(neighbor) {
    <small class="muted">"Throws {words.aim(neighbor.aim())}"</small>
    <select
      aria-label="Wish in yard {number}"
      value={yard.wish?.name else "none"}
      on.change={on.change(Yard { ..yard, wish: Heft.from_name(value) })}
    >
      <option value="none">"Wants none"</option>
      for heft in Heft.all { <option value={heft.name}>"Wants a {heft.name}"</option> }
    </select>
    <ThingFields
      number={number}
      thing={yard.thing}
      on.change={on.change(Yard { ..yard, thing: value })}
    />
  }
  if not is_last {
    <label class="tall">
      <input
        type="checkbox"
        aria-label="Tall fence on the right of yard {number}"
        checked={yard.has_tall_fence}
        on.change={on.change(Yard { ..yard, has_tall_fence: checked })}
      />
      "Tall fence on the right"
    </label>
  }
}

view ThingFields(number: Int, thing: Thing?, on.change: Thing?) {
  place = thing?.place else Place.middle

  <select
    aria-label="Thing in yard {number}"
    value={thing?.kind.name else "none"}
    on.change={on.change(ThingKind.from_name(value).map(kind => Thing { kind, place }))}
  >
    <option value="none">"Just grass"</option>
    for kind in ThingKind.all { <option value={kind.name}>{kind.label}</option> }
  </select>
  if thing is some(there) {
    <select
      aria-label="Place of the thing in yard {number}"
      value={place}
      on.change={on.change(Thing { ..there, place: value })}
    >
      for choice in Place.all { <option value={choice.name}>{choice.label}</option> }
    </select>
  }
}

fn owner_named(name: Str) -> Owner {
  if Neighbor.from_name(name) is some(neighbor) { :neighbor(neighbor) } else { :you }
}
