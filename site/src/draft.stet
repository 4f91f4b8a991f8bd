// The yards in the editor. They may break some limits on the way to a street that keeps them all.
import extra/sortable
import ./design { Layout, Yard, fewest_yards, most_yards }
import ./neighbors { Neighbor }

// The id stays with a yard as it's changed and moved, so that its controls keep the focus.
pub data Plot { id: Int, yard: Yard }

pub type Draft { pub readonly plots: List<Plot>, next_id: Int }

pub fn Draft.new(layout: [Yard]) -> Draft {
  Draft {
    plots: List.filled_by(layout.size, id => Plot { id, yard: layout[id] }),
    next_id: layout.size,
  }
}

// A yard that has become yours, or the last one, remembers what it can't have there. So changing it
// back loses nothing.
pub fn Draft.layout(self) -> Layout {
  var layout = @plots.map(plot => plot.yard)
  for edit yard in layout {
    if yard.owner == :you {
      yard = Yard { owner: :you, has_tall_fence: yard.has_tall_fence }
    }
  }

  layout[layout.size - 1].has_tall_fence = false
  layout
}

pub fn Draft.can_add(self) -> Bool { @plots.size < most_yards }
pub fn Draft.can_remove(self) -> Bool { @plots.size > fewest_yards }

// Adds an empty yard on the right, behind a low fence, for someone who doesn't live here yet.
pub fn Draft.add(edit self) {
  if not @can_add() { return }
  newcomer = Neighbor.all.first_where(neighbor => {
    @plots.all(plot => plot.yard.owner != :neighbor(neighbor))
  })

  owner = newcomer else panic("there are more neighbors than yards")
  @plots[@plots.size - 1].yard.has_tall_fence = false
  @plots.push(Plot { id: @next_id, yard: Yard { owner: :neighbor(owner) } })
  @next_id += 1
}

pub fn Draft.remove(edit self, id: Int) {
  if @can_remove() { @plots.retain(plot => plot.id != id) }
}

pub fn Draft.change(edit self, id: Int, yard: Yard) {
  if edit @plots.first_where(plot => plot.id == id) is some(plot) { plot.yard = yard }
}

pub fn Draft.move(edit self, moved: sortable.Move<Int>) {
  moved.apply(edit @plots, plot => plot.id)
}
