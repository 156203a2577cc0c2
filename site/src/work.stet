// What a player has written down about one puzzle.
import json { Json }
import ./network { Valve }
import ./puzzle { Puzzle }
import ./sheet { Sheet }

// The player found that closing these valves explains the note at this index.
data Finding { note: Int, valves: List<Valve> }
Finding is Json

pub type Work { pub sheet: Sheet, pub readonly hints_taken: Size = 0, findings: List<Finding> = [] }
pub Work is Json

pub fn Work.new(size: Size) -> Work { Work { sheet: Sheet(size) } }

// Saved text may have been written by hand, so its sheet has to be checked against the puzzle.
pub fn read_work(text: Str, size: Size) -> Work? {
  claim if result is some(saved) { saved.sheet.fits(size) }

  // Nothing else is set aside, and what's read isn't changed.
  claim if json.try_decode<Work>(text) is some(saved) and saved.sheet.fits(size) { result == saved }

  work = try json.try_decode<Work>(text)
  if work.sheet.fits(size) { work } else { none }
}

// A count that was written by hand may be as high as a count can go, and then it stays there.
pub fn Work.count_hint(edit self) {
  claim never panics

  if Size.of(@hints_taken + 1) is some(more) { @hints_taken = more }
}

pub fn Work.jot_down(edit self, note: Int, valves: [Valve]) {
  claim every finding: Finding {
    @findings.has(finding) == (old @findings.has(finding) or finding == Finding { note, valves })
  }

  claim identical(self, Work { ..old self, findings: @findings })

  finding = Finding { note, valves }
  if not @findings.has(finding) { @findings.push(finding) }
}

pub fn Work.ways_found(self, puzzle: Puzzle, note: Int) -> List<List<Valve>> {
  // Whatever was saved, only a true way is shown, and only on the note that it was found for.
  claim every valves: [Valve] {
    result.has(valves)
      == (puzzle.ways(note).has(valves) and @findings.has(Finding { note, valves }))
  }

  puzzle.ways(note).filter(valves => @findings.has(Finding { note, valves }))
}

pub fn Work.ways_left(self, puzzle: Puzzle, note: Int) -> Size {
  // There's a question mark for each way that hasn't been found.
  claim result == puzzle.ways(note).count(valves => not @findings.has(Finding { note, valves }))

  puzzle.ways(note).size - @ways_found(puzzle, note).size
}
