// What a player has written down about one puzzle.
import ./network { Valve }
import ./puzzle { Puzzle }
import ./sheet { Sheet }

// The player found that closing these valves explains the note at this index.
data Finding { note: Int, valves: List<Valve> }

pub type Work { pub sheet: Sheet, pub hints_taken: Size = 0, findings: List<Finding> = [] }

pub fn Work.new(size: Size) -> Work { Work { sheet: Sheet(size) } }

// Does nothing unless closing these valves explains the note.
pub fn Work.jot_down(edit self, puzzle: Puzzle, note: Int, valves: [Valve]) {
  finding = Finding { note, valves }
  if puzzle.ways(note).has(valves) and not @findings.has(finding) { @findings.push(finding) }
}

pub fn Work.ways_found(self, puzzle: Puzzle, note: Int) -> List<List<Valve>> {
  puzzle.ways(note).filter(valves => @findings.has(Finding { note, valves }))
}

pub fn Work.ways_left(self, puzzle: Puzzle, note: Int) -> Size {
  puzzle.ways(note).size - @ways_found(puzzle, note).size
}
