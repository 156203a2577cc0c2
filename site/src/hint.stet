// What to tell a player who's stuck.
import ./deduction { Step, next_step }
import ./puzzle { Puzzle }
import ./sheet { Cell, Sheet }

pub type Hint = mistake(Cell) | step(Step)

// A mistake comes before anything else, since no reasoning that starts from one can be trusted.
pub fn hint_for(puzzle: Puzzle, sheet: Sheet) -> Hint? {
  require sheet.size() == puzzle.size()

  // A hint never blames a mark that's right, and never suggests one that's wrong.
  claim if result is some(:mistake(cell)) { is_mistake(cell, puzzle, sheet) }
  claim if result is some(:step(step)) { step.is_right_for(puzzle.wiring) }
  claim if not sheet.allows(puzzle.wiring) { result is some(:mistake(_)) }

  for handle, valve in puzzle.wiring {
    invariant every earlier in 0..handle { has_no_mistake(earlier, puzzle, sheet) }

    if sheet.valve_of(handle) is some(ticked) and ticked != valve {
      return :mistake(Cell { handle, valve: ticked })
    }

    if sheet.mark_at(Cell { handle, valve }) == :cross { return :mistake(Cell { handle, valve }) }
  }

  :step(try next_step(puzzle.clues, sheet))
}

pub fn Hint.cells(self) -> List<Cell> {
  match self {
    :mistake(cell) | :step(:last_valve(cell)) | :step(:last_handle(cell)) => [cell]
    :step(:rule_out(_, cells)) => cells
  }
}

pub fn Hint.apply(self, edit sheet: Sheet) {
  match self {
    :mistake(cell) => sheet.mark(cell, :blank)
    :step(step) => step.apply(edit sheet)
  }
}

pub fn Hint.is_done(self, sheet: Sheet) -> Bool {
  match self {
    :mistake(cell) => sheet.mark_at(cell) == :blank
    :step(:last_valve(cell)) | :step(:last_handle(cell)) => sheet.mark_at(cell) == :tick
    :step(:rule_out(_, cells)) => cells.all(cell => not sheet.is_possible(cell))
  }
}

spec fn is_mistake(cell: Cell, puzzle: Puzzle, sheet: Sheet) -> Bool {
  sheet.mark_at(cell) == if puzzle.wiring[cell.handle] == cell.valve { :cross } else { :tick }
}

spec fn has_no_mistake(handle: Int, puzzle: Puzzle, sheet: Sheet) -> Bool {
  valve = puzzle.wiring[handle]
  (sheet.valve_of(handle) is none or sheet.valve_of(handle) == valve)
    and sheet.mark_at(Cell { handle, valve }) != :cross
}
