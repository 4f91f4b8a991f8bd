// The name plates under the yards, which say how each neighbor throws and what they want.
import ./art/looks
import ./art/people { Portrait }
import ./game { Game }
import ./neighbors { Neighbor }
import ./session
import ./words

pub view Plates() {
  game = session.game

  <ul class="plates" aria-label="Who lives here">
    for yard, owner in game.street.owners key yard {
      <li style.border-color={looks.of(owner).color}>
        <Portrait person={owner}/>
        <div>
          match owner {
            :you => {
              <b>"You"</b>
              <span class="note">"{session.basket.size} in the basket"</span>
            }
            :neighbor(neighbor) => <NeighborPlate game={game} neighbor={neighbor}/>
          }
        </div>
      </li>
    }
  </ul>
}

view NeighborPlate(game: Game, neighbor: Neighbor) {
  <b>{neighbor.title}</b>
  if session.is_known_to(neighbor) {
    <span class="habit watchful">"has seen it"</span>
  } else {
    <span class="habit">{words.aim(neighbor.aim())}</span>
  }
  if game.street.wish_of(neighbor) is some(heft) {
    if game.has_kept_one(neighbor) {
      <span class="note">"Has a {heft.name}"</span>
    } else {
      <span class="note wanting">"Wants a {heft.name}"</span>
    }
  } else {
    <span class="note">"Wants none"</span>
  }
}
