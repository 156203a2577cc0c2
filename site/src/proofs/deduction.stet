part of deduction

proof fn refuted_is_false(clue: Clue, cell: Cell, sheet: Sheet, wiring: [Valve]) {
  require sheet.allows(wiring) and clue.allows(wiring)
  require is_within(cell, wiring) and clue.refutes(cell, sheet)
  claim is_false_match(cell, wiring)
}

// The sheet already rules out all that the step does.
spec fn Step.is_taken_on(self, sheet: Sheet) -> Bool {
  match self {
    :last_valve(cell) | :last_handle(cell) => sheet.has_row(cell) and sheet.mark_at(cell) == :tick
    :rule_out(_, cells) => every cell in cells {
      sheet.has_row(cell) and not sheet.is_possible(cell)
    }
  }
}

// A step that follows from a sheet also follows from one that has got further. So if that one is
// stuck, it has taken the step already.
proof fn step_was_taken(step: Step, clues: [Clue], sheet: Sheet, stuck: Sheet, wiring: [Valve]) {
  require step.follows_from(clues, sheet) and step.is_right_for(wiring)
  require stuck.allows(wiring) and is_stuck(clues, stuck) and stuck.is_as_far_as(sheet)
  claim step.is_taken_on(stuck)
}

proof fn stays_as_far(step: Step, before: Sheet, after: Sheet, other: Sheet) {
  require step.turns(before, after) and other.is_as_far_as(before) and step.is_taken_on(other)
  claim other.is_as_far_as(after)
}

spec fn one_if_blank(cell: Cell, sheet: Sheet) -> Int {
  if sheet.has_row(cell) and sheet.mark_at(cell) == :blank { 1 } else { 0 }
}

spec fn blanks_left(sheet: Sheet) -> Int { sheet.cells().sum(cell => one_if_blank(cell, sheet)) }

proof fn step_fills_a_blank(step: Step, clues: [Clue], before: Sheet, after: Sheet) {
  require step.follows_from(clues, before) and step.turns(before, after)
  claim blanks_left(after) < blanks_left(before)

  spec filled = match step {
    :last_valve(cell) | :last_handle(cell) => cell
    :rule_out(_, cells) => cells[0]
  }

  sum_falls(
    after.cells(),
    cell => one_if_blank(cell, after),
    cell => one_if_blank(cell, before),
    filled,
  )
}

pub proof fn is_full_if_stuck(clues: [Clue], stuck: Sheet, full: Sheet, wiring: [Valve]) {
  require stuck.allows(wiring) and is_stuck(clues, stuck)
  require full.is_full() and stuck.is_as_far_as(full)
  claim stuck.is_full()
}
