// The made streets that the browser keeps. Each has a key of its own, which is its link's code. So
// none can be there twice, and one tab's save can't write over a street that another has saved.
import storage
import ./design { Design }
import ./link
import ./shelf { Entry }
import ./trial { Playable }

pub type Failure = no_room | browser_refused

const prefix = "my_street/"

// The newest is first.
pub var entries = read_entries()

live other_tabs = storage.watch(prefix, on.outside_change: @entries = read_entries())

fn key_of(made: Design) -> Text { "{prefix}{link.write(made)}" }

fn read_entries() -> List<Entry> {
  Storage.keys(:local).filter_map(key => read_entry(key)).sorted_by(entry => -entry.rank)
}

fn read_entry(key: Str) -> Entry? {
  made = link.read(try key.strip_prefix(prefix)) catch _ { return none }
  if key_of(made) != key { return none }
  Entry { design: made, rank: try (try Storage.get(:local, key)).parse_digits(10) }
}

// No rank removes the street. Returns false if the browser refuses.
fn write(made: Design, rank: Str?) -> Bool {
  // A made street is never written where any stars are kept.
  claim before Storage.set(_, key, _) { key.starts_with("my_street/") }

  Storage.set(:local, key_of(made), rank)
}

pub fn has(made: Design) -> Bool { @entries.any(entry => entry.design == made) }

pub fn save(playable: Playable, edited: Design? = none) {
  // The street that's replaced is the only one to go, and only once the new one is saved.
  claim before delete(gone) {
    gone == edited and gone != playable.design and write returned true
  }

  // Another tab may have saved one that this tab hasn't heard of yet.
  @entries = read_entries()
  rank = shelf.rank_for(@entries, playable.design, edited) else fail Failure.no_room
  if not write(playable.design, "{rank}") { fail Failure.browser_refused }
  if edited is some(before) and before != playable.design { delete(before) }
  @entries = read_entries()
}

pub fn delete(made: Design) {
  _ = write(made, none)
  @entries = read_entries()
}
