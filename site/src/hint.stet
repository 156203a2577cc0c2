// What to tell a player who's stuck.
import ./deduction { Step, next_step }
import ./network { Valve }
import ./puzzle { Puzzle }
import ./sheet { Cell, Mark, Sheet, is_wiring, sum_falls }
import ./work { Work }

part proofs/hint

pub type Written = Mark where it != :blank

// `at` is a note's index. A mistake names its mark, since the player may change the square while
// the hint is up.
pub type Hint =
  | wrong_strike(at: Int, way: List<Valve>)
  | mistake(Cell, Written)
  | missing_way(at: Int, way: List<Valve>)
  | step(Step)

// A mistake comes before anything else, since no reasoning that starts from one can be trusted.
pub fn hint_for(puzzle: Puzzle, work: Work) -> Hint? {
  require work.sheet.size() == puzzle.size()

  // A hint never blames a mark or a strike that's right, and never suggests a mark that's wrong.
  claim if result is some(hint) { hint.is_right_for(puzzle.wiring) }
  claim if result is some(:mistake(cell, mark)) { work.sheet.mark_at(cell) == mark }
  claim if result is some(:wrong_strike(at, way)) {
    0 <= at < puzzle.notes.size and way == puzzle.real_way(at) and work.is_struck(at, way)
  }

  // Wrong strikes come first, from the lowest note up, and then the grid's mistakes.
  claim every at in 0..puzzle.notes.size {
    if result is some(hint) and work.is_struck(at, puzzle.real_way(at)) {
      hint is :wrong_strike(blamed, _) and blamed <= at
    }
  }

  claim if not work.sheet.allows(puzzle.wiring) {
    result is some(:wrong_strike(_, _) | :mistake(_, _))
  }

  // There's a hint for every sheet that hasn't won, and a step is one that the player could see.
  claim (result is none) == puzzle.is_solved_by(work.sheet)
  claim if result is some(:step(step)) { step.follows_from(puzzle.clues, work.sheet) }

  // No step comes from a note that has a question mark. The hint is then its first missing way.
  claim if result is some(:step(:rule_out(at, _))) {
    every way in puzzle.ways(at) { work.has_found(at, way) }
  }

  claim if result is some(:missing_way(at, _))
      and next_step(puzzle.clues, work.sheet) returns step {
    step is some(:rule_out(from, _)) and from == at
  }

  claim if result is some(:missing_way(at, way)) {
    0 <= at < puzzle.notes.size
      and puzzle.ways(at).first_where(other => not work.has_found(at, other)) == way
  }

  sheet = work.sheet
  if puzzle.is_solved_by(sheet) { return none }

  for at in 0..puzzle.notes.size {
    way = puzzle.real_way(at)
    if work.is_struck(at, way) { return :wrong_strike(at, way) }
  }

  for handle, valve in puzzle.wiring {
    invariant every earlier in 0..handle { has_no_mistake(earlier, puzzle, sheet) }

    if sheet.valve_of(handle) is some(ticked) and ticked != valve {
      return :mistake(Cell { handle, valve: ticked }, :tick)
    }

    cell = Cell { handle, valve }
    if sheet.mark_at(cell) == :cross { return :mistake(cell, :cross) }
  }

  step = try next_step(puzzle.clues, sheet)
  if step is :rule_out(at, _)
      and puzzle.ways(at).first_where(way => not work.has_found(at, way)) is some(missing) {
    return :missing_way(at, missing)
  }

  :step(step)
}

// The index of the note that the foreman picks when he gives this hint.
pub fn Hint.note_to_pick(self) -> Int? {
  if self is :missing_way(at, _) | :step(:rule_out(at, _)) { at } else { none }
}

pub fn Hint.cells(self) -> List<Cell> {
  match self {
    :mistake(cell, _) | :step(:last_valve(cell)) | :step(:last_handle(cell)) => [cell]
    :step(:rule_out(_, cells)) => cells
    :wrong_strike(_, _) | :missing_way(_, _) => []
  }
}

pub fn Hint.apply(self, edit work: Work) {
  claim work.sheet.size() == old work.sheet.size()
  claim if @is_done(work) returns is_done { is_done }

  // It makes its own marks, and changes no other square, unless a new tick displaces an old one.
  claim every cell: Cell {
    if work.sheet.has_row(cell) {
      work.sheet.mark_at(cell) == @mark_after(cell, (old work).sheet.mark_at(cell))
    }
  }

  // It strikes no way, puts back only the one that it blames, and jots down only the one it shows.
  claim every at: Int {
    every way: [Valve] {
      work.is_struck(at, way) == ((old work).is_struck(at, way) and not @blames(at, way))
        and work.has_found(at, way) == ((old work).has_found(at, way) or @shows(at, way))
    }
  }

  // Whatever has been marked since the hint was given, it spoils no right mark and adds no wrong
  // one.
  claim every wiring: [Valve] {
    if is_wiring(wiring, work.sheet.size()) and @is_right_for(wiring) {
      every cell: Cell {
        if work.sheet.has_row(cell) {
          (before, after) = ((old work).sheet.mark_at(cell), work.sheet.mark_at(cell))
          after == before
            or (before != right_mark(cell, wiring) and not is_wrong_mark(cell, after, wiring))
        }
      }
    }
  }

  match self {
    :wrong_strike(at, way) => work.set_struck(at, way, false)
    :mistake(cell, mark) => if work.sheet.mark_at(cell) == mark { work.sheet.mark(cell, :blank) }
    :missing_way(at, way) => work.jot_down(at, way)
    :step(step) => step.apply(edit work.sheet)
  }
}

pub fn Hint.is_done(self, work: Work) -> Bool {
  sheet = work.sheet
  match self {
    :wrong_strike(at, way) => not work.is_struck(at, way)
    :mistake(cell, mark) => sheet.mark_at(cell) != mark
    :missing_way(at, way) => work.has_found(at, way)
    :step(:last_valve(cell)) | :step(:last_handle(cell)) => sheet.mark_at(cell) == :tick
    :step(:rule_out(_, cells)) => cells.all(cell => not sheet.is_possible(cell))
  }
}

// The rest of this file says what the claims above mean. That the hints finish any puzzle is proved
// in proofs/hint.stet.

spec fn right_mark(cell: Cell, wiring: [Valve]) -> Mark {
  if wiring[cell.handle] == cell.valve { :tick } else { :cross }
}

spec fn is_wrong_mark(cell: Cell, mark: Mark, wiring: [Valve]) -> Bool {
  0 <= cell.handle < wiring.size and mark != :blank and mark != right_mark(cell, wiring)
}

spec fn Hint.blames(self, at: Int, valves: [Valve]) -> Bool {
  self is :wrong_strike(blamed_at, way) and blamed_at == at and way == valves
}

spec fn Hint.shows(self, at: Int, valves: [Valve]) -> Bool {
  self is :missing_way(shown_at, way) and shown_at == at and way == valves
}

// What it says of the grid is true of this wiring.
spec fn Hint.is_right_for(self, wiring: [Valve]) -> Bool {
  match self {
    :wrong_strike(_, _) | :missing_way(_, _) => true
    :mistake(cell, mark) => is_wrong_mark(cell, mark, wiring)
    :step(step) => step.is_right_for(wiring)
  }
}

// What following the hint leaves in a square that held `was`.
spec fn Hint.mark_after(self, cell: Cell, was: Mark) -> Mark {
  match self {
    :wrong_strike(_, _) | :missing_way(_, _) => was
    :mistake(blamed, mark) => if cell == blamed and was == mark { :blank } else { was }
    :step(step) => step.mark_after(cell, was)
  }
}

spec fn has_no_mistake(handle: Int, puzzle: Puzzle, sheet: Sheet) -> Bool {
  valve = puzzle.wiring[handle]
  (sheet.valve_of(handle) is none or sheet.valve_of(handle) == valve)
    and sheet.mark_at(Cell { handle, valve }) != :cross
}
