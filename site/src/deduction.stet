// The reasoning that solves a puzzle, a step at a time. The setter uses it to be sure that a puzzle
// needs no guessing, and the page uses it for hints.
import ./network { Valve }
import ./note { valves_worked }
import ./sheet { Cell, Handle, Mark, Sheet, are_rivals, has_a_handle, sum_falls }

part proofs/deduction

// What a note comes down to: its handles, in turn, work the valves of one of these choices.
pub data Clue { handles: List<Handle>, choices: List<List<Valve>> }
  where choices.all(choice => choice.size == handles.size)

// A step ticks the last valve that a handle could work, or the last handle that could work a valve.
// Or it crosses out the cells that the clue at this index leaves no room for.
pub type Step = last_valve(Cell) | last_handle(Cell) | rule_out(at: Int, cells: List<Cell>)

// The choices that the sheet hasn't ruled out.
pub fn Clue.open_choices(self, sheet: Sheet) -> List<List<Valve>> {
  claim every choice: [Valve] {
    result.has(choice) == (@choices.has(choice) and @is_left_open(choice, sheet))
  }

  @choices.filter(choice => every i in 0..@handles.size {
    sheet.is_possible(Cell { handle: @handles[i], valve: choice[i] })
  })
}

// A choice leaves room for a cell unless it gives the handle another valve, or the valve another
// handle.
fn Clue.leaves_room(self, choice: [Valve], cell: Cell) -> Bool {
  proved require choice.size == @handles.size
  claim never panics
  claim result == not @has_rival_of(cell, choice)

  every i in 0..@handles.size { (@handles[i] == cell.handle) == (choice[i] == cell.valve) }
}

fn Clue.refuted_cells(self, sheet: Sheet, open: [Cell]) -> List<Cell> {
  claim every wiring: [Valve] {
    if sheet.allows(wiring) and @allows(wiring) and open.all(cell => is_within(cell, wiring)) {
      every cell in result { is_false_match(cell, wiring) }
    }
  }

  claim every cell: Cell {
    result.has(cell) == (open.has(cell) and @refutes(cell, sheet))
  }

  choices = @open_choices(sheet)
  prove every wiring: [Valve] {
    every cell in open {
      if sheet.allows(wiring)
          and @allows(wiring)
          and is_within(cell, wiring)
          and @refutes(cell, sheet) {
        is_false_match(cell, wiring)
      }
    }
  } by {
    refuted_is_false(self, cell, sheet, wiring)
  }

  open.filter(cell => not choices.any(choice => @leaves_room(choice, cell)))
}

fn is_last_in_row(cell: Cell, sheet: Sheet) -> Bool {
  proved require sheet.is_open(cell)
  claim every wiring: [Valve] {
    if result and sheet.allows(wiring) { wiring[cell.handle] == cell.valve }
  }

  claim result == has_no_rival_in_row(cell, sheet)

  every valve in 0..sheet.size() {
    valve == cell.valve or not sheet.is_possible(Cell { ..cell, valve })
  }
}

fn is_last_in_column(cell: Cell, sheet: Sheet) -> Bool {
  proved require sheet.is_open(cell)
  claim every wiring: [Valve] {
    if result and sheet.allows(wiring) { wiring[cell.handle] == cell.valve }
  }

  claim result == has_no_rival_in_column(cell, sheet)

  // Some handle has to work the valve.
  prove every wiring: [Valve] {
    if sheet.allows(wiring) {
      any handle in 0..sheet.size() {
        wiring[handle] == cell.valve and sheet.is_possible(Cell { ..cell, handle })
      }
    }
  } by {
    has_a_handle(wiring, sheet.size(), cell.valve)
  }

  every handle in 0..sheet.size() {
    handle == cell.handle or not sheet.is_possible(Cell { ..cell, handle })
  }
}

// The easiest step that follows from the sheet: a last possibility, or else the first clue that
// rules something out.
pub fn next_step(clues: [Clue], sheet: Sheet) -> Step? {
  // A step is right for every wiring that the clues and the sheet allow.
  claim every wiring: [Valve] {
    if result is some(step) and sheet.allows(wiring) and all_allow(clues, wiring) {
      step.is_right_for(wiring)
    }
  }

  // It follows from what's on the sheet, and there's a step whenever anything does.
  claim if result is some(step) { step.follows_from(clues, sheet) }
  claim (result is none) == is_stuck(clues, sheet)

  open = sheet.open_cells()
  for cell in open {
    if is_last_in_row(cell, sheet) { return :last_valve(cell) }
    if is_last_in_column(cell, sheet) { return :last_handle(cell) }
  }

  for at, clue in clues {
    cells = clue.refuted_cells(sheet, open)
    if not cells.is_empty() { return :rule_out(at, cells) }
  }

  none
}

pub fn Step.apply(self, edit sheet: Sheet) {
  claim @turns(old sheet, sheet)
  claim every wiring: [Valve] {
    if (old sheet).allows(wiring) and @is_right_for(wiring) { sheet.allows(wiring) }
  }

  match self {
    :last_valve(cell) | :last_handle(cell) => sheet.mark(cell, :tick)
    :rule_out(_, cells) => for cell in cells { sheet.mark(cell, :cross) }
  }
}

// Takes steps for as long as there are any.
pub fn deduce(clues: [Clue], edit sheet: Sheet) {
  claim terminates
  claim sheet.size() == old sheet.size() and is_stuck(clues, sheet)
  claim every wiring: [Valve] {
    if (old sheet).allows(wiring) and all_allow(clues, wiring) { sheet.allows(wiring) }
  }

  // The order of the steps doesn't matter. Nobody who marks a sheet rightly gets stuck any sooner.
  claim every other: Sheet {
    every wiring: [Valve] {
      if other.allows(wiring)
          and all_allow(clues, wiring)
          and is_stuck(clues, other)
          and other.is_as_far_as(old sheet) {
        other.is_as_far_as(sheet)
      }
    }
  }

  while next_step(clues, sheet) is some(step) {
    decreases blanks_left(sheet)

    spec before = sheet
    step.apply(edit sheet)
    proof step_fills_a_blank(step, clues, before, sheet)
    prove every other: Sheet {
      every wiring: [Valve] {
        if other.allows(wiring)
            and all_allow(clues, wiring)
            and is_stuck(clues, other)
            and other.is_as_far_as(before) {
          other.is_as_far_as(sheet)
        }
      }
    } by {
      step_was_taken(step, clues, before, other, wiring)
      stays_as_far(step, before, sheet, other)
    }
  }
}

// The rest of this file says what the claims above mean. Their lemmas are in proofs/deduction.stet.

// Every choice that the sheet leaves open gives the cell's handle or its valve to another.
spec fn Clue.refutes(self, cell: Cell, sheet: Sheet) -> Bool {
  every choice in @choices {
    if @is_left_open(choice, sheet) { @has_rival_of(cell, choice) }
  }
}

spec fn Clue.is_left_open(self, choice: [Valve], sheet: Sheet) -> Bool {
  choice.size == @handles.size and every i, handle in @handles {
    0 <= handle < sheet.size() and sheet.is_possible(Cell { handle, valve: choice[i] })
  }
}

spec fn Clue.has_rival_of(self, cell: Cell, choice: [Valve]) -> Bool {
  choice.size == @handles.size
    and any i, handle in @handles { are_rivals(cell, Cell { handle, valve: choice[i] }) }
}

spec fn has_no_rival_in_row(cell: Cell, sheet: Sheet) -> Bool {
  every valve in 0..sheet.size() {
    if sheet.is_possible(Cell { ..cell, valve }) { valve == cell.valve }
  }
}

spec fn has_no_rival_in_column(cell: Cell, sheet: Sheet) -> Bool {
  every handle in 0..sheet.size() {
    if sheet.is_possible(Cell { ..cell, handle }) { handle == cell.handle }
  }
}

// The step settles cells that are still open, for the reason that it gives.
pub spec fn Step.follows_from(self, clues: [Clue], sheet: Sheet) -> Bool {
  match self {
    :last_valve(cell) => sheet.is_open(cell) and has_no_rival_in_row(cell, sheet)
    :last_handle(cell) => sheet.is_open(cell) and has_no_rival_in_column(cell, sheet)
    :rule_out(at, cells) => 0 <= at < clues.size
      and cells.size > 0
      and every cell in cells { sheet.is_open(cell) and clues[at].refutes(cell, sheet) }
  }
}

// Nothing follows about any open cell.
pub spec fn is_stuck(clues: [Clue], sheet: Sheet) -> Bool {
  every cell: Cell {
    if sheet.is_open(cell) {
      not has_no_rival_in_row(cell, sheet)
        and not has_no_rival_in_column(cell, sheet)
        and every clue in clues { not clue.refutes(cell, sheet) }
    }
  }
}

pub spec fn Clue.allows(self, wiring: [Valve]) -> Bool {
  @handles.all(handle => 0 <= handle < wiring.size)
    and @choices.has(valves_worked(@handles, wiring))
}

pub spec fn all_allow(clues: [Clue], wiring: [Valve]) -> Bool {
  every clue in clues { clue.allows(wiring) }
}

pub spec fn Step.is_right_for(self, wiring: [Valve]) -> Bool {
  match self {
    :last_valve(cell) | :last_handle(cell) =>
      is_within(cell, wiring) and wiring[cell.handle] == cell.valve
    :rule_out(_, cells) => every cell in cells { is_false_match(cell, wiring) }
  }
}

// The step makes its own marks, and changes no other square, unless its tick displaces an old one.
pub spec fn Step.turns(self, before: Sheet, after: Sheet) -> Bool {
  after.size() == before.size() and every cell: Cell {
    if after.has_row(cell) {
      after.mark_at(cell) == @mark_after(cell, before.mark_at(cell))
    }
  }
}

// What the step leaves in a square that held `was`.
pub spec fn Step.mark_after(self, cell: Cell, was: Mark) -> Mark {
  match self {
    :last_valve(ticked) | :last_handle(ticked) => if cell == ticked {
      :tick
    } else if was == :tick and are_rivals(cell, ticked) {
      :blank
    } else {
      was
    }
    :rule_out(_, cells) => if cells.has(cell) { :cross } else { was }
  }
}

spec fn is_within(cell: Cell, wiring: [Valve]) -> Bool { 0 <= cell.handle < wiring.size }

// The cell's handle doesn't work its valve.
spec fn is_false_match(cell: Cell, wiring: [Valve]) -> Bool {
  is_within(cell, wiring) and wiring[cell.handle] != cell.valve
}
