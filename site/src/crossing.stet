// Copies what a note's ways imply into the grid.
import ./lists { has_no_repeats }
import ./network { Valve }
import ./puzzle { Puzzle, real_way_fits_the_wiring }
import ./sheet { Cell, Handle, Sheet }
import ./work { Work }

// The squares that "Cross off" would cross, for the note at this index.
pub fn cells_to_cross(puzzle: Puzzle, work: Work, at: Int) -> List<Cell> {
  require 0 <= at < puzzle.notes.size and work.sheet.size() == puzzle.size()

  claim every cell: Cell {
    result.has(cell)
      == (is_ready(puzzle, work, at)
        and work.sheet.is_open(cell)
        and is_ruled_out(cell, puzzle, work, at))
  }

  // The button's count is the size of this list, so no square is in it twice.
  claim has_no_repeats(result)

  // It gives nothing away: while a way is missing, neither the strikes nor the grid matter.
  claim every way in puzzle.ways(at) { work.has_found(at, way) or result.is_empty() }

  // It never rules out the answer, unless the way that really happened is struck.
  claim if not work.is_struck(at, puzzle.real_way(at)) {
    every cell in result { puzzle.wiring[cell.handle] != cell.valve }
  }

  proof real_way_fits_the_wiring(puzzle, at)
  if work.ways_left(puzzle, at) > 0 { return [] }
  prove every way in puzzle.ways(at) { work.has_found(at, way) }

  ways = work.ways_found(puzzle, at).filter(way => not work.is_struck(at, way))
  if ways.is_empty() { return [] }

  prove is_ready(puzzle, work, at)
  cells_ruled_out(puzzle.notes[at].handles, ways, work.sheet)
}

// The open squares that are wrong if these handles closed any one of these ways.
pub fn cells_ruled_out(handles: [Handle], ways: [List<Valve>], sheet: Sheet) -> List<Cell> {
  claim has_no_repeats(result)
  claim every cell: Cell {
    result.has(cell)
      == (sheet.is_open(cell)
        and every way in ways { way.has(cell.valve) != handles.has(cell.handle) })
  }

  sheet.open_cells().filter(cell => if handles.has(cell.handle) {
    not ways.any(way => way.has(cell.valve))
  } else {
    ways.all(way => way.has(cell.valve))
  })
}

pub fn cross_off(puzzle: Puzzle, edit work: Work, at: Int) {
  require 0 <= at < puzzle.notes.size and work.sheet.size() == puzzle.size()

  // It crosses those squares and changes nothing else, so it matches nothing and counts no hint.
  spec cells = cells_to_cross(puzzle, old work, at)
  claim work.differs_only_in_sheet(old work) and work.sheet.size() == puzzle.size()
  claim every cell: Cell {
    if work.sheet.has_row(cell) {
      work.sheet.mark_at(cell)
        == if cells.has(cell) { :cross } else { (old work).sheet.mark_at(cell) }
    }
  }

  // A grid that left room for the answer still does, unless what really happened is struck.
  claim if (old work).sheet.allows(puzzle.wiring) and not work.is_struck(at, puzzle.real_way(at)) {
    work.sheet.allows(puzzle.wiring)
  }

  for cell in cells_to_cross(puzzle, work, at) { work.sheet.mark(cell, :cross) }
}

// The note has no question mark, and some way that isn't struck.
spec fn is_ready(puzzle: Puzzle, work: Work, at: Int) -> Bool {
  (every way in puzzle.ways(at) { work.has_found(at, way) })
    and any way in puzzle.ways(at) { not work.is_struck(at, way) }
}

// The note's handle is against a valve in no unstruck way, or another is against one in them all.
spec fn is_ruled_out(cell: Cell, puzzle: Puzzle, work: Work, at: Int) -> Bool {
  every way in puzzle.ways(at) {
    work.is_struck(at, way) or way.has(cell.valve) != puzzle.notes[at].handles.has(cell.handle)
  }
}
