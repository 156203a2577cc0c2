// Puts a hint into words: first a nudge, and then the whole of it.
import ./deduction { Clue }
import ./hint { Hint }
import ./network { Valve }
import ./puzzle { Puzzle }
import ./sheet { Cell, Handle, Mark, Sheet }
import ./wording { handle_name, handles_text, listed, valve_name, way_text }
import ./work { Work }

pub data Advice { hint: Hint, nudge: Text, reason: Text }

pub fn advise(hint: Hint, puzzle: Puzzle, work: Work) -> Advice {
  (nudge, reason) = match hint {
    :wrong_strike(at, way) =>
      ("One of your marks is wrong.", "Nothing rules out {way_text(way)} for note {at + 1}.")
    :mistake(cell, mark) => ("One of your marks is wrong.", mistake_text(cell, mark))
    :missing_way(at, way) => (
      "Note {at + 1} has a way that you haven't found.",
      missing_way_text(way, work.ways_found(puzzle, at)),
    )
    :step(:last_valve(cell)) =>
      ("One handle has only one valve left.", last_valve_text(cell, puzzle))
    :step(:last_handle(cell)) => (
      "One valve has only one handle left.",
      "Every other handle is ruled out for valve {valve_name(cell.valve)}, so it's {handle_name(cell.handle)}'s.",
    )
    :step(:rule_out(at, cells)) => (
      "Note {at + 1} rules out something that's still open in your grid.",
      rule_out_text(at, puzzle.clues[at], cells, work.sheet),
    )
  }

  Advice { hint, nudge, reason }
}

fn mistake_text(cell: Cell, mark: Mark) -> Text {
  (handle, valve) = (handle_name(cell.handle), valve_name(cell.valve))
  if mark == :tick { return "Handle {handle} doesn't work valve {valve}." }
  "Nothing rules out valve {valve} for handle {handle}."
}

// A way's valves are in ascending order, so this names the lowest that's new, or else the lowest.
fn missing_way_text(way: [Valve], found: [List<Valve>]) -> Text {
  valve = way.first_where(it => not found.any(other => other.has(it))) else way[0]
  "Try it with valve {valve_name(valve)} closed."
}

fn last_valve_text(cell: Cell, puzzle: Puzzle) -> Text {
  (handle, valve) = (handle_name(cell.handle), valve_name(cell.valve))
  if cell.handle == puzzle.untouched {
    return "Nobody ever touched {handle}, but valve {valve} is the only one left for it."
  }

  "Every other valve is ruled out for {handle}, so it works valve {valve}."
}

fn rule_out_text(at: Int, clue: Clue, cells: [Cell], sheet: Sheet) -> Text {
  choices = clue.open_choices(sheet)
  ways = distinct(choices.map(choice => choice.sorted())).map(way => way_text(way))
  opening = if choices.size < clue.choices.size { "With your grid as it is, only" } else { "Only" }

  // Handles that are left with the same valves share a sentence.
  var handles_by_valves = Map<List<Valve>, List<Handle>>()
  for i, handle in clue.handles {
    if not cells.any(cell => cell.handle == handle) { continue }
    handles_by_valves.get_or_insert(distinct(choices.map(choice => choice[i])), []).push(handle)
  }

  var conclusions = handles_by_valves.map(
    (valves, handles) => "{handles_text(handles)} can only be {any_of(valves)}."
  )
  taken = distinct(cells.filter(cell => not clue.handles.has(cell.handle)).map(cell => cell.valve))
  if not taken.is_empty() {
    conclusions.push("No handle outside the note can be {any_of(taken)}.")
  }

  "{opening} {listed(ways, last_joint: "or")} can explain note {at + 1}. {conclusions.join(" ")}"
}

fn any_of(valves: [Valve]) -> Text { listed(valves.map(valve_name), last_joint: "or") }

fn distinct<T: Ordered + Equal + Copy>(items: [T]) -> List<T> {
  var kept = List<T>()
  for item in items.sorted() {
    if not kept.has(item) { kept.push(item) }
  }

  kept
}
