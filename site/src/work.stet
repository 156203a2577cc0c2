// What a player has written down about one puzzle.
import json { Json }
import ./network { Valve }
import ./puzzle { Puzzle }
import ./sheet { Sheet }

// The player found that closing these valves explains the note at this index.
data Finding { note: Int, valves: List<Valve> }
Finding is Json

pub type Work { pub sheet: Sheet, pub hints_taken: Size = 0, findings: List<Finding> = [] }
pub Work is Json

pub fn Work.new(size: Size) -> Work { Work { sheet: Sheet(size) } }

// Saved text may have been written by hand, so its sheet has to be checked against the puzzle.
pub fn read_work(text: Str, size: Size) -> Work? {
  work = try json.try_decode<Work>(text)
  if work.sheet.fits(size) { work } else { none }
}

pub fn Work.jot_down(edit self, note: Int, valves: [Valve]) {
  finding = Finding { note, valves }
  if not @findings.has(finding) { @findings.push(finding) }
}

pub fn Work.ways_found(self, puzzle: Puzzle, note: Int) -> List<List<Valve>> {
  puzzle.ways(note).filter(valves => @findings.has(Finding { note, valves }))
}

pub fn Work.ways_left(self, puzzle: Puzzle, note: Int) -> Size {
  puzzle.ways(note).size - @ways_found(puzzle, note).size
}
