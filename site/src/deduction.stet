// The reasoning that solves a puzzle, a step at a time. The setter uses it to be sure that a puzzle
// needs no guessing, and the page uses it for hints.
import ./network { Valve }
import ./note { valves_worked }
import ./sheet { Cell, Handle, Mark, Sheet, are_rivals, has_a_handle }

// What a note comes down to: its handles, in turn, work the valves of one of these choices.
pub data Clue { handles: List<Handle>, choices: List<List<Valve>> }

// A step ticks the last valve that a handle could work, or the last handle that could work a valve.
// Or it crosses out the cells that a clue leaves no room for.
pub type Step = last_valve(Cell) | last_handle(Cell) | rule_out(clue: Int, cells: List<Cell>)

// The choices that the sheet hasn't ruled out.
pub fn Clue.open_choices(self, sheet: Sheet) -> List<List<Valve>> {
  @choices.filter(choice => every i in 0..@handles.size {
    sheet.is_possible(Cell { handle: @handles[i], valve: choice[i] })
  })
}

// A choice leaves room for a cell unless it gives the handle another valve, or the valve another
// handle.
fn Clue.leaves_room(self, choice: [Valve], cell: Cell) -> Bool {
  every i in 0..@handles.size { (@handles[i] == cell.handle) == (choice[i] == cell.valve) }
}

fn Clue.refuted_cells(self, sheet: Sheet, open: [Cell]) -> List<Cell> {
  claim every wiring: [Valve] {
    if sheet.allows(wiring) and @allows(wiring) and open.all(cell => is_within(cell, wiring)) {
      every cell in result { is_wrong(cell, wiring) }
    }
  }

  choices = @open_choices(sheet)
  prove every wiring: [Valve] {
    if sheet.allows(wiring) and @allows(wiring) {
      choices.has(valves_worked(@handles, wiring)) and every handle in 0..wiring.size {
        @leaves_room(valves_worked(@handles, wiring), Cell { handle, valve: wiring[handle] })
      }
    }
  }

  open.filter(cell => not choices.any(choice => @leaves_room(choice, cell)))
}

// The cells that are neither ticked nor ruled out.
fn open_cells(sheet: Sheet) -> List<Cell> {
  claim every cell: Cell { result.has(cell) == is_open(cell, sheet) }

  var cells = List<Cell>()
  for handle in 0..sheet.size() {
    for valve in 0..sheet.size() {
      invariant every cell: Cell {
        cells.has(cell) == (is_open(cell, sheet) and (cell.handle, cell.valve) < (handle, valve))
      }

      if is_open(Cell { handle, valve }, sheet) { cells.push(Cell { handle, valve }) }
    }
  }

  cells
}

fn is_open(cell: Cell, sheet: Sheet) -> Bool {
  0 <= cell.handle < sheet.size()
    and 0 <= cell.valve < sheet.size()
    and sheet.valve_of(cell.handle) is none
    and sheet.is_possible(cell)
}

fn is_last_in_row(cell: Cell, sheet: Sheet) -> Bool {
  proved require is_open(cell, sheet)
  claim every wiring: [Valve] {
    if result and sheet.allows(wiring) { wiring[cell.handle] == cell.valve }
  }

  every valve in 0..sheet.size() {
    valve == cell.valve or not sheet.is_possible(Cell { ..cell, valve })
  }
}

fn is_last_in_column(cell: Cell, sheet: Sheet) -> Bool {
  proved require is_open(cell, sheet)
  claim every wiring: [Valve] {
    if result and sheet.allows(wiring) { wiring[cell.handle] == cell.valve }
  }

  // Some handle has to work the valve.
  prove every wiring: [Valve] {
    if sheet.allows(wiring) {
      any handle in 0..sheet.size() {
        wiring[handle] == cell.valve and sheet.is_possible(Cell { ..cell, handle })
      }
    }
  } by {
    has_a_handle(wiring, sheet.size(), cell.valve)
  }

  every handle in 0..sheet.size() {
    handle == cell.handle or not sheet.is_possible(Cell { ..cell, handle })
  }
}

// The easiest step that follows from the sheet: a last possibility, or else the first clue that
// rules something out.
pub fn next_step(clues: [Clue], sheet: Sheet) -> Step? {
  // A step is right for every wiring that the clues and the sheet allow.
  claim every wiring: [Valve] {
    if result is some(step) and sheet.allows(wiring) and all_allow(clues, wiring) {
      step.is_right_for(wiring)
    }
  }

  open = open_cells(sheet)
  for cell in open {
    if is_last_in_row(cell, sheet) { return :last_valve(cell) }
    if is_last_in_column(cell, sheet) { return :last_handle(cell) }
  }

  for at, clue in clues {
    cells = clue.refuted_cells(sheet, open)
    if not cells.is_empty() { return :rule_out(at, cells) }
  }

  none
}

pub fn Step.apply(self, edit sheet: Sheet) {
  claim sheet.size() == old sheet.size()
  claim every cell: Cell {
    if sheet.has_row(cell) {
      sheet.mark_at(cell) == @mark_after(cell, (old sheet).mark_at(cell))
    }
  }

  claim every wiring: [Valve] {
    if (old sheet).allows(wiring) and @is_right_for(wiring) { sheet.allows(wiring) }
  }

  match self {
    :last_valve(cell) | :last_handle(cell) => sheet.mark(cell, :tick)
    :rule_out(_, cells) => for cell in cells { sheet.mark(cell, :cross) }
  }
}

// Takes steps for as long as there are any.
pub fn deduce(clues: [Clue], edit sheet: Sheet) {
  claim sheet.size() == old sheet.size()
  claim every wiring: [Valve] {
    if (old sheet).allows(wiring) and all_allow(clues, wiring) { sheet.allows(wiring) }
  }

  while next_step(clues, sheet) is some(step) { step.apply(edit sheet) }
}

pub spec fn Clue.allows(self, wiring: [Valve]) -> Bool {
  @handles.all(handle => 0 <= handle < wiring.size)
    and @choices.has(valves_worked(@handles, wiring))
}

pub spec fn all_allow(clues: [Clue], wiring: [Valve]) -> Bool {
  every clue in clues { clue.allows(wiring) }
}

pub spec fn Step.is_right_for(self, wiring: [Valve]) -> Bool {
  match self {
    :last_valve(cell) | :last_handle(cell) =>
      is_within(cell, wiring) and wiring[cell.handle] == cell.valve
    :rule_out(_, cells) => every cell in cells { is_wrong(cell, wiring) }
  }
}

// What the step leaves in a square that held `was`.
pub spec fn Step.mark_after(self, cell: Cell, was: Mark) -> Mark {
  match self {
    :last_valve(ticked) | :last_handle(ticked) => if cell == ticked {
      :tick
    } else if was == :tick and are_rivals(cell, ticked) {
      :blank
    } else {
      was
    }
    :rule_out(_, cells) => if cells.has(cell) { :cross } else { was }
  }
}

spec fn is_within(cell: Cell, wiring: [Valve]) -> Bool { 0 <= cell.handle < wiring.size }

spec fn is_wrong(cell: Cell, wiring: [Valve]) -> Bool {
  is_within(cell, wiring) and wiring[cell.handle] != cell.valve
}
