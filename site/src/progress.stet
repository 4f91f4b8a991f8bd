// The stars that you've earned, which the browser keeps.
import json { Json }
import storage
import ./design { Yard }
import ./link

pub type StarCount = Int where 0 <= it <= 3

// `best` has the most stars that each street has earned, by its number or its layout's code.
data Progress { best: Map<Text, StarCount> = Map() }
Progress is Json

fn Progress.stars_on(self, street: Str) -> StarCount {
  // A street shows no stars but those that were saved for it.
  claim result == 0 or @best.get(street) == result

  @best.get(street) else 0
}

fn Progress.record(edit self, street: Str, count: StarCount) {
  claim @stars_on(street) == max(count, old @stars_on(street))
  claim every other: Text { other == street or @stars_on(other) == old @stars_on(other) }

  // No stars are ever lost, even those of a street that this version doesn't have.
  claim every name, before in old @best { @best.get(name) is some(now) and now >= before }

  @best[street] = max(count, @stars_on(street))
}

live saved = storage.slot("progress", Progress {})

// The stars of made streets are kept apart, so that they can't touch those of the 60.
live saved_layouts = storage.slot("layout_progress", Progress {})

pub live total_stars = @saved.value.best.values().sum(count => Int(count))

pub fn stars_on(number: Int) -> StarCount { @saved.value.stars_on("{number}") }

pub fn record(number: Int, count: StarCount) {
  claim Progress.record(street: "{number}", count: count) called

  @saved.change(it => it.record("{number}", count))
}

pub fn stars_on_layout(layout: [Yard]) -> StarCount {
  @saved_layouts.value.stars_on(link.write_layout(layout))
}

pub fn record_layout(layout: [Yard], count: StarCount) {
  claim Progress.record(street: link.write_layout(layout), count: count) called

  @saved_layouts.change(it => it.record(link.write_layout(layout), count))
}

pub fn first_unfinished(from: Int) -> Int {
  var number = from
  while stars_on(number) > 0 { number += 1 }
  number
}
