// The sentences that the page builds.
import ./design { Fault, fewest_yards, longest_name, most_yards }
import ./link { Refusal }
import ./my_streets { Failure }
import ./neighbors { Aim }
import ./outlook { Outlook }
import ./shelf
import ./street { Heft, Owner, Wish }
import ./trip { Trip }

pub fn angle(degrees: Int) -> Text {
  if degrees == 0 { return "straight up" }
  "{degrees.abs()}° {if degrees < 0 { "left" } else { "right" }}"
}

pub fn aim(throw: Aim) -> Text { "{angle(throw.angle)}, {throw.strength}" }

// Tells a trip from start to finish.
pub fn story(made: Trip) -> Text {
  passers = list(made.passers().map(neighbor => neighbor.title))
  start = if passers.is_empty() {
    "You threw the {made.heft.name} one."
  } else {
    "{passers} threw the {made.heft.name} one on."
  }

  match made.ending {
    :kept(neighbor) => "{start} {neighbor.title} kept it."
    :returned(neighbor) => "{start} {neighbor.title} got it a second time, and sent it home."
    :landed_home => "{start} It landed in your own yard."
  }
}

pub fn prediction(seen: Outlook, heft: Heft) -> Text {
  match seen {
    :blocked => "Nothing can stop here."
    :yours => "This is your own yard."
    :kept(neighbor) => "{neighbor.title} would keep this {heft.name} one."
    :returned(neighbor) => "{neighbor.title} has seen this one, and would send it home."
    :thrown(thrower, _, finder) => {
      end = if finder == :neighbor(thrower) { "this same yard" } else { yard(finder) }
      "From here, {thrower.title}'s throw ends in {end}."
    }
  }
}

pub fn limit(broken: Fault) -> Text {
  match broken {
    :name_length => "A street needs a name of 1 to {longest_name} characters."
    :yard_count => "A street has {fewest_yards} to {most_yards} yards."
    :not_one_yours => "Exactly one yard has to be yours."
    :repeated(neighbor) => "{neighbor.title} can't have more than one yard."
    :yours_not_bare => "Your own yard can't have a wish or a thing."
    :no_wish => "Somebody has to have a wish."
    :fence_at_end => "Only a fence between two yards can be tall."
  }
}

// A heading, and the sentence that goes under it.
pub fn refusal(reason: Refusal) -> (Text, Text) {
  match reason {
    :cut_short => ("This link is cut short", "Its end is missing, so ask for the whole of it.")
    :garbled => ("This link breaks the limits", "Part of it is nothing that a street can have.")
    :breaks_limit(fault) => ("This link breaks the limits", limit(fault))
    :cannot_be_won => ("This street can't be won", "No order of throws fills all of its wishes.")
  }
}

pub fn yard(owner: Owner) -> Text {
  if owner is :neighbor(neighbor) { "{neighbor.title}'s yard" } else { "your yard" }
}

pub fn out_of_reach(wishes: [Wish]) -> Text {
  named = wishes.map(wish => "{wish.neighbor.title}'s wish for a {wish.heft.name}")
  "{list(named)} can't be filled by any order of throws."
}

pub fn not_saved(failure: Failure) -> Text {
  match failure {
    :no_room => "My streets has room for {shelf.room}, and it's full. Delete one first."
    :browser_refused => "This browser wouldn't save it. Its storage may be full, or turned off."
  }
}

pub fn list(names: [Text]) -> Text {
  if names.size < 2 { return names.join("") }
  "{names[..names.size - 1].join(", ")} and {names[names.size - 1]}"
}

expect list(["Gus"]) == "Gus"
expect list(["Gus", "June", "Otto"]) == "Gus, June and Otto"
