// The stars that you've earned, which the browser keeps.
import json { Json }
import storage

pub type StarCount = Int where 0 <= it <= 3

// `best` has the most stars that each street has earned, by its number.
data Progress { best: Map<Text, StarCount> = Map() }
Progress is Json

live saved = storage.slot("progress", Progress {})

pub live total_stars = @saved.value.best.values().sum(count => Int(count))

pub fn stars_on(number: Int) -> StarCount { @saved.value.best.get("{number}") else 0 }

pub fn record(number: Int, count: StarCount) {
  @saved.change(it => it.best["{number}"] = max(count, it.best.get("{number}") else 0))
}

pub fn first_unfinished(from: Int) -> Int {
  var number = from
  while stars_on(number) > 0 { number += 1 }
  number
}
