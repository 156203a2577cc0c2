part of hint

// The page never calls this. It's here to be proved: whatever has been marked or struck, following
// the hints comes to an end, with the puzzle solved. Each hint either leaves fewer changes to make
// in the grid, or leaves the grid alone and less to do on the notes.
pub fn hints_finish(puzzle: Puzzle, take work: Work) -> Bool {
  require work.sheet.fits(puzzle.size())
  claim terminates
  claim never panics
  claim result

  while hint_for(puzzle, work) is some(hint) {
    invariant work.sheet.size() == puzzle.size() and work.sheet.has_no_stray_tick()
    decreases (
      work.sheet.cells().sum(cell => changes_left(cell, work.sheet, puzzle.wiring)),
      left_on_notes(work, puzzle, puzzle.notes.size),
    )

    spec before = work
    hint.apply(edit work)
    if hint is :wrong_strike(at, way) | :missing_way(at, way) {
      proof leaves_less_on_notes(before, work, puzzle, puzzle.notes.size, at, way)
    }

    if hint is :mistake(_, _) | :step(_) {
      proof sum_falls(
        work.sheet.cells(),
        cell => changes_left(cell, work.sheet, puzzle.wiring),
        cell => changes_left(cell, before.sheet, puzzle.wiring),
        hint.cells()[0],
      )
    }
  }

  puzzle.is_solved_by(work.sheet)
}

// A wrong mark has to be rubbed out, and then the right one made.
spec fn changes_left(cell: Cell, sheet: Sheet, wiring: [Valve]) -> Int {
  if not sheet.has_row(cell) or is_wrong_mark(cell, sheet.mark_at(cell), wiring) { return 2 }
  if sheet.mark_at(cell) == :blank { 1 } else { 0 }
}

// How many wrong strikes and question marks there are on the first `note_count` notes.
spec fn left_on_notes(work: Work, puzzle: Puzzle, note_count: Int) -> Int {
  claim result >= 0

  if not 0 < note_count <= puzzle.notes.size { return 0 }
  at = note_count - 1
  left_on_notes(work, puzzle, at)
    + Int(work.is_struck(at, puzzle.real_way(at)))
    + puzzle.ways(at).count(way => not work.has_found(at, way))
}

// This way has been found, or is the real one and has been put back, and nothing has been lost.
proof fn leaves_less_on_notes(
  before: Work,
  after: Work,
  puzzle: Puzzle,
  note_count: Int,
  at: Int,
  way: [Valve],
) {
  require 0 <= note_count <= puzzle.notes.size and 0 <= at < puzzle.notes.size
  require (puzzle.ways(at).has(way) and after.has_found(at, way) and not before.has_found(at, way))
    or (way == puzzle.real_way(at) and before.is_struck(at, way) and not after.is_struck(at, way))
  require every other_at: Int {
    every other: [Valve] {
      (after.has_found(other_at, other) or not before.has_found(other_at, other))
        and (before.is_struck(other_at, other) or not after.is_struck(other_at, other))
    }
  }

  claim left_on_notes(after, puzzle, note_count) + Int(at < note_count)
    <= left_on_notes(before, puzzle, note_count)

  if note_count > 0 {
    leaves_less_on_notes(before, after, puzzle, note_count - 1, at, way)
  }
}
