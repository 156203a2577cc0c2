// What a player has written down about one puzzle.
import json { Json }
import ./network { Valve }
import ./puzzle { Puzzle }
import ./sheet { Cell, Sheet }

// The player found that closing these valves explains the note at this index.
data Finding { at: Int, valves: List<Valve> }

// Saves have always called the index "note".
Finding is Json { at as "note" }

pub type Work {
  pub sheet: Sheet,
  pub readonly hints_taken: Size = 0,
  findings: List<Finding> = [],
  strikes: List<Finding> = [],
}
  // Only a way that has been found can be struck, so none is struck already when it's found.
  // allow(slow-guard): a puzzle has a few dozen ways at most, and they come from this browser.
  claim every struck in @strikes { @findings.has(struck) }

pub Work is Json

// The part of the work that Undo takes back and Clear rubs out.
pub type Marks { pub readonly sheet: Sheet, strikes: List<Finding> = [] }

pub fn Marks.new(size: Size) -> Marks { Marks { sheet: Sheet(size) } }

pub fn Work.new(size: Size) -> Work { Work { sheet: Sheet(size) } }

// Saved text may have been written by hand, so its sheet has to be checked against the puzzle.
pub fn read_work(text: Str, size: Size) -> Work? {
  claim if result is some(saved) { saved.sheet.fits(size) }

  // Nothing else is set aside, and what's read isn't changed.
  claim if json.try_decode<Work>(text) is some(saved) and saved.sheet.fits(size) { result == saved }

  work = try json.try_decode<Work>(text)
  if work.sheet.fits(size) { work } else { none }
}

// A count that was written by hand may be as high as a count can go, and then it stays there.
pub fn Work.count_hint(edit self) {
  claim never panics

  if Size.of(@hints_taken + 1) is some(more) { @hints_taken = more }
}

pub fn Work.jot_down(edit self, at: Int, valves: [Valve]) {
  claim every finding: Finding {
    @findings.has(finding) == (old @findings.has(finding) or finding == Finding { at, valves })
  }

  claim identical(self, Work { ..old self, findings: @findings })

  finding = Finding { at, valves }
  if not @findings.has(finding) { @findings.push(finding) }
}

pub fn Work.ways_found(self, puzzle: Puzzle, at: Int) -> List<List<Valve>> {
  // Whatever was saved, only a true way is shown, and only on the note that it was found for.
  claim every valves: [Valve] {
    result.has(valves) == (puzzle.ways(at).has(valves) and @findings.has(Finding { at, valves }))
  }

  puzzle.ways(at).filter(valves => @findings.has(Finding { at, valves }))
}

pub fn Work.ways_left(self, puzzle: Puzzle, at: Int) -> Size {
  // There's a question mark for each way that hasn't been found.
  claim result == puzzle.ways(at).count(valves => not @findings.has(Finding { at, valves }))

  puzzle.ways(at).size - @ways_found(puzzle, at).size
}

pub fn Work.has_found(self, at: Int, valves: [Valve]) -> Bool {
  @findings.has(Finding { at, valves })
}

pub fn Work.is_struck(self, at: Int, valves: [Valve]) -> Bool {
  @strikes.has(Finding { at, valves })
}

// Strikes a way through, or puts it back.
pub fn Work.set_struck(edit self, at: Int, valves: [Valve], is_struck: Bool) {
  claim every way: Finding {
    @strikes.has(way)
      == if way == Finding { at, valves } {
        is_struck and @findings.has(way)
      } else {
        old @strikes.has(way)
      }
  }

  claim identical(self, Work { ..old self, strikes: @strikes })

  claim if not is_struck and old @is_struck(at, valves) { @strikes.size < old @strikes.size }

  // Undo compares marks, so those that look no different have to be no different.
  claim if old @is_struck(at, valves) == is_struck { self == old self }

  way = Finding { at, valves }
  if @strikes.has(way) == is_struck or not @findings.has(way) { return }
  if is_struck { @strikes.push(way) } else { @strikes.retain(other => other != way) }
}

pub fn Work.marks(self) -> Marks { Marks { sheet: @sheet, strikes: @strikes } }

// A strike is left out if its way is no longer found, as when the browser's storage was emptied.
pub fn Work.set_marks(edit self, marks: Marks) {
  claim @sheet == marks.sheet
  claim every way: Finding {
    @strikes.has(way) == (marks.strikes.has(way) and @findings.has(way))
  }

  // The ways that were found stay found.
  claim identical(self, Work { ..old self, sheet: @sheet, strikes: @strikes })

  @sheet = marks.sheet
  @strikes = marks.strikes.filter(way => @findings.has(way))
}

pub fn Work.rub_out(edit self) {
  claim @differs_only_in_marks(old self) and @sheet.size() == old @sheet.size()
  claim every way: Finding { not @strikes.has(way) }
  claim every cell: Cell {
    if @sheet.has_row(cell) { @sheet.mark_at(cell) == :blank }
  }

  @set_marks(Marks(@sheet.size()))
}

pub spec fn Work.differs_only_in_sheet(self, other: Work) -> Bool {
  identical(self, Work { ..other, sheet: @sheet })
}

pub spec fn Work.differs_only_in_marks(self, other: Work) -> Bool {
  identical(self, Work { ..other, sheet: @sheet, strikes: @strikes })
}
