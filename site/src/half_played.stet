// The one half-played street that the browser keeps. It's read afresh each time, since another tab
// may have thrown, and nothing on the screen follows it.
import json
import ./attempt { Attempt }
import ./bookmark { Bookmark, Move, StreetId }
import ./street { Street }

const key = "half_played"

pub fn read() -> Bookmark? { json.try_decode<Bookmark>(try Storage.get(:local, key)) }

fn write(mark: Bookmark?) {
  // A game is never written where any stars or streets are kept.
  claim before Storage.set(_, written, _) { written == "half_played" }

  if mark is some(newest) and Storage.set(:local, key, json.encode(newest)) { return }

  // If the browser wouldn't save this one, an older one would lack a throw or a hint.
  _ = Storage.set(:local, key, none)
}

pub fn note(street: StreetId, move: Move, now: Attempt) {
  saved = read()
  wanted = bookmark.after(saved, street, move, now)
  if wanted != saved { write(wanted) }
}

// Returns none if this isn't the remembered street, or its game can't be read.
pub fn pick_up(street: StreetId, plan: Street) -> Attempt? {
  saved = try read()
  if saved.street != street { return none }
  found = saved.pick_up(plan)
  if found is none { write(none) }
  found
}
