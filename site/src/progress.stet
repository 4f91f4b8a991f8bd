// The stars that you've earned, which the browser keeps.
import json { Json }
import storage

pub type StarCount = Int where 0 <= it <= 3

// `best` has the most stars that each street has earned, by its number.
data Progress { best: Map<Text, StarCount> = Map() }
Progress is Json

fn Progress.stars_on(self, number: Int) -> StarCount {
  // A street shows no stars but those that were saved for it.
  claim result == 0 or @best.get("{number}") == result

  @best.get("{number}") else 0
}

fn Progress.record(edit self, number: Int, count: StarCount) {
  claim @stars_on(number) == max(count, old @stars_on(number))
  claim every other: Int { other == number or @stars_on(other) == old @stars_on(other) }

  // No stars are ever lost, even those of a street that this version doesn't have.
  claim every name, before in old @best { @best.get(name) is some(now) and now >= before }

  @best["{number}"] = max(count, @stars_on(number))
}

live saved = storage.slot("progress", Progress {})

pub live total_stars = @saved.value.best.values().sum(count => Int(count))

pub fn stars_on(number: Int) -> StarCount { @saved.value.stars_on(number) }

pub fn record(number: Int, count: StarCount) {
  claim Progress.record(number: number, count: count) called

  @saved.change(it => it.record(number, count))
}

pub fn first_unfinished(from: Int) -> Int {
  var number = from
  while stars_on(number) > 0 { number += 1 }
  number
}
