// Takes the player's word for which of a note's ways really happened.
import ./crossing { cells_ruled_out, cross_off }
import ./network { Valve }
import ./puzzle { Puzzle }
import ./sheet { Cell }
import ./work { Work }

// Whether "That's what happened" is offered, for the note at this index and these closed valves.
pub fn can_settle(puzzle: Puzzle, work: Work, at: Int, way: [Valve]) -> Bool {
  require 0 <= at < puzzle.notes.size and work.sheet.size() == puzzle.size()

  claim result == (may_settle(puzzle, work, at, way) and not is_settled(puzzle, work, at, way))

  if puzzle.is_solved_by(work.sheet) or not puzzle.ways(at).has(way) { return false }

  // A missing way can't be struck, and may be the real one. Settling would then rule out the answer
  // with no wrong strike to show for it.
  if work.ways_left(puzzle, at) > 0 { return false }

  cells = cells_ruled_out(puzzle.notes[at].handles, [way], work.sheet)
  prove every cell: Cell { cells.has(cell) == is_to_cross(cell, puzzle, work, at, way) }
  prove if not cells.is_empty() { is_to_cross(cells[0], puzzle, work, at, way) }

  not cells.is_empty() or puzzle.ways(at).any(other => work.is_struck(at, other) != (other != way))
}

pub fn settle(puzzle: Puzzle, edit work: Work, at: Int, way: [Valve]) {
  require 0 <= at < puzzle.notes.size and work.sheet.size() == puzzle.size()

  spec before = old work
  spec is_allowed = may_settle(puzzle, before, at, way)

  // It strikes the note's other ways and puts this one back, and leaves every other strike alone.
  claim every other_at: Int {
    every other: [Valve] {
      work.is_struck(other_at, other)
        == if is_allowed and other_at == at and puzzle.ways(at).has(other) {
          other != way
        } else {
          before.is_struck(other_at, other)
        }
    }
  }

  // It crosses the open squares that this way rules out, and changes no other.
  claim work.sheet.size() == puzzle.size()
  claim every cell: Cell {
    if work.sheet.has_row(cell) {
      work.sheet.mark_at(cell)
        == if is_allowed and is_to_cross(cell, puzzle, before, at, way) {
          :cross
        } else {
          before.sheet.mark_at(cell)
        }
    }
  }

  // It never changes a match.
  claim every cell: Cell {
    if work.sheet.has_row(cell) {
      (work.sheet.mark_at(cell) == :tick) == (before.sheet.mark_at(cell) == :tick)
    }
  }

  // It finds no way and counts no hint, so the marks that Undo brings back are all that it changes.
  claim work.differs_only_in_marks(before)

  // A grid that left room for the answer still does, unless what really happened is now struck.
  claim if before.sheet.allows(puzzle.wiring) and not work.is_struck(at, puzzle.real_way(at)) {
    work.sheet.allows(puzzle.wiring)
  }

  if not can_settle(puzzle, work, at, way) { return }
  ways = puzzle.ways(at)
  for i, next in ways {
    invariant work.sheet == before.sheet and work.differs_only_in_marks(before)
    invariant every other_at: Int {
      every other: [Valve] {
        work.is_struck(other_at, other)
          == if other_at == at and ways[..i].has(other) {
            other != way
          } else {
            before.is_struck(other_at, other)
          }
      }
    }

    work.set_struck(at, next, next != way)
  }

  cross_off(puzzle, edit work, at)
}

// The valves are a way of a note that has no question mark, in a puzzle that isn't solved.
spec fn may_settle(puzzle: Puzzle, work: Work, at: Int, way: [Valve]) -> Bool {
  puzzle.ways(at).has(way)
    and (every other in puzzle.ways(at) { work.has_found(at, other) })
    and not puzzle.is_solved_by(work.sheet)
}

// This way is the only one that isn't struck, and it leaves nothing to cross.
spec fn is_settled(puzzle: Puzzle, work: Work, at: Int, way: [Valve]) -> Bool {
  (every other in puzzle.ways(at) { work.is_struck(at, other) == (other != way) })
    and every cell: Cell { not is_to_cross(cell, puzzle, work, at, way) }
}

// An open square, of the note's handle and an open valve, or of another handle and a closed one.
spec fn is_to_cross(cell: Cell, puzzle: Puzzle, work: Work, at: Int, way: [Valve]) -> Bool {
  work.sheet.is_open(cell) and puzzle.notes[at].handles.has(cell.handle) != way.has(cell.valve)
}
