// Copies what a note's ways imply into the grid.
import ./deduction { is_open, open_cells }
import ./network { Valve }
import ./puzzle { Puzzle }
import ./sheet { Cell }
import ./work { Work }

// The squares that "Cross off" would cross, for the note at this index.
pub fn cells_to_cross(puzzle: Puzzle, work: Work, at: Int) -> List<Cell> {
  require 0 <= at < puzzle.notes.size and work.sheet.size() == puzzle.size()

  claim every cell: Cell {
    result.has(cell)
      == (is_ready(puzzle, work, at)
        and is_open(cell, work.sheet)
        and is_ruled_out(cell, puzzle, work, at))
  }

  // The button's count is the size of this list, so no square is in it twice.
  claim every cell in result { result.count(other => other == cell) == 1 }

  // It gives nothing away: while a way is missing, neither the strikes nor the grid matter.
  claim every way in puzzle.ways(at) { work.has_found(at, way) or result.is_empty() }

  // It never rules out the answer, unless the way that really happened is struck.
  claim if not work.is_struck(at, puzzle.real_way(at)) {
    every cell in result { puzzle.wiring[cell.handle] != cell.valve }
  }

  ways = work.ways_found(puzzle, at).filter(way => not work.is_struck(at, way))
  if work.ways_left(puzzle, at) > 0 or ways.is_empty() { return [] }

  open_cells(work.sheet).filter(cell => if puzzle.notes[at].handles.has(cell.handle) {
    not ways.any(way => way.has(cell.valve))
  } else {
    ways.all(way => way.has(cell.valve))
  })
}

pub fn cross_off(puzzle: Puzzle, edit work: Work, at: Int) {
  require 0 <= at < puzzle.notes.size and work.sheet.size() == puzzle.size()

  // It crosses those squares and changes nothing else, so it matches nothing and counts no hint.
  spec cells = cells_to_cross(puzzle, old work, at)
  claim work.differs_only_in_sheet(old work) and work.sheet.size() == puzzle.size()
  claim every cell: Cell {
    if work.sheet.has_row(cell) {
      work.sheet.mark_at(cell)
        == if cells.has(cell) { :cross } else { (old work).sheet.mark_at(cell) }
    }
  }

  for cell in cells_to_cross(puzzle, work, at) { work.sheet.mark(cell, :cross) }
}

// The note has no question mark, and some way that isn't struck.
spec fn is_ready(puzzle: Puzzle, work: Work, at: Int) -> Bool {
  (every way in puzzle.ways(at) { work.has_found(at, way) })
    and any way in puzzle.ways(at) { not work.is_struck(at, way) }
}

// The note's handle is against a valve in no unstruck way, or another is against one in them all.
spec fn is_ruled_out(cell: Cell, puzzle: Puzzle, work: Work, at: Int) -> Bool {
  every way in puzzle.ways(at) {
    work.is_struck(at, way) or way.has(cell.valve) != puzzle.notes[at].handles.has(cell.handle)
  }
}
