// Which street you're on.
import ./bookmark { StreetId }
import ./design { Design }
import ./link
import ./street { Street }
import ./town { StreetNumber }
import ./trial { Playable }

// Any street that can be played: one of the 60, or a made one that has passed its check.
pub type Venue = numbered(StreetNumber) | made(Playable)

// This is none for one of the 60.
pub fn Venue.design(self) -> Design? {
  if self is :made(playable) { playable.design } else { none }
}

// This takes a moment for a street that's grown from a seed.
pub fn Venue.plan(self) -> Street {
  match self {
    :numbered(number) => town.street_at(number)
    :made(playable) => playable.street()
  }
}

pub fn Venue.address(self) -> Href {
  match self {
    :numbered(number) => town.address(number)
    :made(playable) => link.address(playable.design)
  }
}

// What a saved game calls it.
pub fn Venue.id(self) -> StreetId {
  match self {
    :numbered(number) => :numbered(number)
    :made(playable) => :made(link.write(playable.design))
  }
}
