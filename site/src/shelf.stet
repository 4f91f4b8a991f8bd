// The rule for where a street goes in My streets.
import ./design { Design }

pub const room = 40

// The list shows the highest rank first.
pub data Entry { design: Design, rank: Int }

// The rank to save a street with, or none if there's no room. `edited` is the one that it replaces.
pub fn rank_for(entries: [Entry], made: Design, edited: Design?) -> Int? {
  spec is_edit = any entry in entries { entry.design == edited }
  spec is_listed = any entry in entries { entry.design == made }
  claim (result is none) == (not is_edit and not is_listed and entries.size >= 40)

  // An edit keeps its place, as does one that's there already, and any other goes to the top.
  claim if result is some(rank) {
    if is_edit {
      any entry in entries { entry.design == edited and entry.rank == rank }
    } else if is_listed {
      any entry in entries { entry.design == made and entry.rank == rank }
    } else {
      every entry in entries { entry.rank < rank }
    }
  }

  if entries.first_where(entry => entry.design == edited) is some(entry) { return entry.rank }
  if entries.first_where(entry => entry.design == made) is some(entry) { return entry.rank }
  if entries.size >= room { return none }
  (entries.map(entry => entry.rank).max() else 0) + 1
}
