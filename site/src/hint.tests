import ./level { Level }
import ./puzzle { ring_puzzle }
import ./setter { set_puzzle }
import ./sheet { cell }

type Index = Int where 0 <= it < 10

test "hints finish any sheet, whatever has been marked on it" (
  level: Level,
  number: Index,
  marks: List<(Index, Index, Mark)>,
) {
  set_time_limit(2m)
  puzzle = set_puzzle(level, number + 1)
  var sheet = Sheet(level.valves)
  for (handle, valve, mark) in marks {
    sheet.mark(cell(handle % level.valves, valve % level.valves), mark)
  }

  while hint_for(puzzle, sheet) is some(hint) {
    expect not hint.is_done(sheet)
    hint.apply(edit sheet)
    expect hint.is_done(sheet)
  }

  expect puzzle.is_solved_by(sheet)
}

test "a wrong tick or a wrong cross is pointed out first" {
  var sheet = Sheet(4)
  sheet.mark(cell(3, 3), :cross)
  expect hint_for(ring_puzzle(), sheet) == :mistake(cell(3, 3), :cross)
  sheet.mark(cell(2, 1), :tick)
  expect hint_for(ring_puzzle(), sheet) == :mistake(cell(2, 1), :tick)
}
