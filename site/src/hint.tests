import ./helpers/scribbles { Index, Scribbles }
import ./level { Level }
import ./puzzle { ring_puzzle }
import ./setter { set_puzzle }
import ./sheet { cell }

test "hints finish any puzzle, whatever has been marked or struck" (
  level: Level,
  number: Index,
  scribbles: Scribbles,
) {
  set_time_limit(2m)
  puzzle = set_puzzle(level, number + 1)
  var work = scribbles.on(puzzle)
  while hint_for(puzzle, work) is some(hint) {
    expect not hint.is_done(work)
    hint.apply(edit work)
    expect hint.is_done(work)
  }

  expect puzzle.is_solved_by(work.sheet)
}

test "a wrong tick or a wrong cross is pointed out before any step" {
  var work = Work(4)
  work.sheet.mark(cell(3, 3), :cross)
  expect hint_for(ring_puzzle(), work) == :mistake(cell(3, 3), :cross)
  work.sheet.mark(cell(2, 1), :tick)
  expect hint_for(ring_puzzle(), work) == :mistake(cell(2, 1), :tick)
}

test "wrong strikes are pointed out before wrong marks, lowest note first, and others are ignored" {
  puzzle = set_puzzle(:hamlet, 1)
  var work = Work(4), hints = List<Hint>()
  work.sheet.mark(cell(0, 0), :tick)
  for at in [1, 0] {
    for way in puzzle.ways(at) {
      work.jot_down(at, way)
      work.set_struck(at, way, true)
    }
  }

  while hint_for(puzzle, work) is some(hint) {
    hint.apply(edit work)
    hints.push(hint)
  }

  expect hints[..3]
    == [:wrong_strike(0, [0, 3]), :wrong_strike(1, [0, 2]), :mistake(cell(0, 0), :tick)]
  expect work.is_struck(1, [0, 3])
}
