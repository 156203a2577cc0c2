// What to tell a player who's stuck.
import ./deduction { Step, next_step }
import ./network { Valve }
import ./puzzle { Puzzle }
import ./sheet { Cell, Mark, Sheet, is_wiring, sum_falls }

pub type Written = Mark where it != :blank

// A mistake names its mark, since the player may change the square while the hint is up.
pub type Hint = mistake(Cell, Written) | step(Step)

// A mistake comes before anything else, since no reasoning that starts from one can be trusted.
pub fn hint_for(puzzle: Puzzle, sheet: Sheet) -> Hint? {
  require sheet.size() == puzzle.size()

  // A hint never blames a mark that's right, and never suggests one that's wrong.
  claim if result is some(hint) { hint.is_right_for(puzzle.wiring) }
  claim if result is some(:mistake(cell, mark)) { sheet.mark_at(cell) == mark }
  claim if not sheet.allows(puzzle.wiring) { result is some(:mistake(_, _)) }

  // There's a hint for every sheet that hasn't won, and a step is one that the player could see.
  claim (result is none) == puzzle.is_solved_by(sheet)
  claim if result is some(:step(step)) { step.follows_from(puzzle.clues, sheet) }

  for handle, valve in puzzle.wiring {
    invariant every earlier in 0..handle { has_no_mistake(earlier, puzzle, sheet) }

    if sheet.valve_of(handle) is some(ticked) and ticked != valve {
      return :mistake(Cell { handle, valve: ticked }, :tick)
    }

    cell = Cell { handle, valve }
    if sheet.mark_at(cell) == :cross { return :mistake(cell, :cross) }
  }

  :step(try next_step(puzzle.clues, sheet))
}

pub fn Hint.cells(self) -> List<Cell> {
  match self {
    :mistake(cell, _) | :step(:last_valve(cell)) | :step(:last_handle(cell)) => [cell]
    :step(:rule_out(_, cells)) => cells
  }
}

pub fn Hint.apply(self, edit sheet: Sheet) {
  claim sheet.size() == old sheet.size()
  claim if @is_done(sheet) returns is_done { is_done }

  // It makes its own marks, and changes no other square, unless a new tick displaces an old one.
  claim every cell: Cell {
    if sheet.has_row(cell) {
      sheet.mark_at(cell) == @mark_after(cell, (old sheet).mark_at(cell))
    }
  }

  // Whatever has been marked since the hint was given, it spoils no right mark and adds no wrong
  // one.
  claim every wiring: [Valve] {
    if is_wiring(wiring, sheet.size()) and @is_right_for(wiring) {
      every cell: Cell {
        if sheet.has_row(cell) {
          (before, after) = ((old sheet).mark_at(cell), sheet.mark_at(cell))
          after == before
            or (before != right_mark(cell, wiring) and not is_wrong(cell, after, wiring))
        }
      }
    }
  }

  match self {
    :mistake(cell, mark) => if sheet.mark_at(cell) == mark { sheet.mark(cell, :blank) }
    :step(step) => step.apply(edit sheet)
  }
}

pub fn Hint.is_done(self, sheet: Sheet) -> Bool {
  match self {
    :mistake(cell, mark) => sheet.mark_at(cell) != mark
    :step(:last_valve(cell)) | :step(:last_handle(cell)) => sheet.mark_at(cell) == :tick
    :step(:rule_out(_, cells)) => cells.all(cell => not sheet.is_possible(cell))
  }
}

// The page never calls this. It's here to be proved: whatever has been marked, following the hints
// comes to an end, with the puzzle solved.
pub fn hints_finish(puzzle: Puzzle, take sheet: Sheet) -> Bool {
  require sheet.fits(puzzle.size())
  claim terminates
  claim never panics
  claim result

  while hint_for(puzzle, sheet) is some(hint) {
    invariant sheet.size() == puzzle.size() and sheet.has_no_stray_tick()
    decreases sheet.cells().sum(cell => changes_left(cell, sheet, puzzle.wiring))

    spec before = sheet
    hint.apply(edit sheet)
    proof sum_falls(
      sheet.cells(),
      cell => changes_left(cell, sheet, puzzle.wiring),
      cell => changes_left(cell, before, puzzle.wiring),
      hint.cells()[0],
    )
  }

  puzzle.is_solved_by(sheet)
}

// A wrong mark has to be rubbed out, and then the right one made.
spec fn changes_left(cell: Cell, sheet: Sheet, wiring: [Valve]) -> Int {
  if not sheet.has_row(cell) or is_wrong(cell, sheet.mark_at(cell), wiring) { return 2 }
  if sheet.mark_at(cell) == :blank { 1 } else { 0 }
}

spec fn right_mark(cell: Cell, wiring: [Valve]) -> Mark {
  if wiring[cell.handle] == cell.valve { :tick } else { :cross }
}

spec fn is_wrong(cell: Cell, mark: Mark, wiring: [Valve]) -> Bool {
  0 <= cell.handle < wiring.size and mark != :blank and mark != right_mark(cell, wiring)
}

spec fn Hint.is_right_for(self, wiring: [Valve]) -> Bool {
  match self {
    :mistake(cell, mark) => is_wrong(cell, mark, wiring)
    :step(step) => step.is_right_for(wiring)
  }
}

// What following the hint leaves in a square that held `was`.
spec fn Hint.mark_after(self, cell: Cell, was: Mark) -> Mark {
  match self {
    :mistake(blamed, mark) => if cell == blamed and was == mark { :blank } else { was }
    :step(step) => step.mark_after(cell, was)
  }
}

spec fn has_no_mistake(handle: Int, puzzle: Puzzle, sheet: Sheet) -> Bool {
  valve = puzzle.wiring[handle]
  (sheet.valve_of(handle) is none or sheet.valve_of(handle) == valve)
    and sheet.mark_at(Cell { handle, valve }) != :cross
}
