import ./design
import ./samples { bouncy_row, fenced_row, giant_row, test_row, twin_row, yard_of, yours }
import ./town { street_count }

pub fn finished(take layout: Layout) -> Trial {
  var trial = Trial(layout)
  while not trial.is_over() { trial.step() }
  trial
}

test "a trial wins each sample street that can be won" {
  made = each(test_row, bouncy_row, twin_row, giant_row)
  trial = finished(made.layout)
  expect trial.unfilled() == [] and trial.playable(" {made.name} ")?.design == made
  expect trial.playable(" ") is none
}

test "a trial names just the wishes that can't be filled" {
  mabels = Wish { neighbor: :mabel, heft: :medium }
  expect finished(fenced_row.layout).unfilled() == [mabels]
  expect finished(fenced_row.layout).playable("Test Row") is none

  // Walt throws the second one back toward you.
  walts_row = [yours, yard_of(:walt, wish: :medium), yard_of(:mabel, wish: :medium)]
  expect finished(walts_row).unfilled() == [mabels]
}

test "a copy of any of the 60 can be won" {
  set_time_limit(120s)
  expect finished(design.layout_of(town.street_at(each(1..=street_count)))).is_won()
}
