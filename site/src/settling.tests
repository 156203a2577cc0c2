import ./level { Level }
import ./setter { set_puzzle }
import ./sheet { Mark, cell }

type Index = Int where 0 <= it < 10

// The model follows the ticket's words, a way and a square at a time.
test "settling strikes the other ways and crosses off by this one, at every size" (
  level: Level,
  number: Index,
  marks: List<(Index, Index, Mark)>,
  strikes: u8,
  missing: Index,
  chosen: Index,
) {
  set_time_limit(2m)
  puzzle = set_puzzle(level, number + 1)
  var work = Work(level.valves)
  for (handle, valve, mark) in marks {
    work.sheet.mark(cell(handle % level.valves, valve % level.valves), mark)
  }

  for at in 0..puzzle.notes.size {
    for i, way in puzzle.ways(at) {
      if i != missing { work.jot_down(at, way) }
      work.set_struck(at, way, ((strikes >> i) & 1) == 1)
    }
  }

  for at, note in puzzle.notes {
    ways = puzzle.ways(at)
    closed = ways[chosen % ways.size]
    var expected = copy work
    if missing >= ways.size and not puzzle.is_solved_by(work.sheet) {
      for way in ways { expected.set_struck(at, way, way != closed) }
      for handle in 0..level.valves {
        for valve in 0..level.valves {
          square = cell(handle, valve)
          if work.sheet.mark_at(square) != :blank or not work.sheet.is_possible(square) { continue }
          is_wrong = if note.handles.has(handle) {
            not closed.has(valve)
          } else {
            closed.has(valve)
          }

          if is_wrong { expected.sheet.mark(square, :cross) }
        }
      }
    }

    var after = copy work
    settle(puzzle, edit after, at, closed)
    expect after == expected and can_settle(puzzle, work, at, closed) == (after != work)
    expect not can_settle(puzzle, after, at, closed)
      and not can_settle(puzzle, work, at, closed[1..])

    // This is what Undo does.
    after.set_marks(work.marks())
    expect after == work
  }
}
