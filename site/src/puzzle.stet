// A puzzle that has been checked. The setter can propose anything, since only `Puzzle.checked` can
// make one of these.
import ./deduction { Clue, all_allow, deduce, is_full_if_stuck, is_stuck }
import ./lists { has_no_repeats }
import ./network { Network, Valve, has_route, order_is_ignored }
import ./note { Note, are_distinct, valves_worked }
import ./sheet { Cell, Handle, Sheet, allows_only_one, is_wiring, starts_open }

pub type Puzzle {
  pub readonly network: Network,
  pub readonly notes: List<Note>,
  pub readonly clues: List<Clue>,  // There's one for each note.
  pub readonly wiring: List<Valve>,
  pub readonly untouched: Handle,
}
  // The wiring is an answer, and there's no other.
  claim is_answer(@wiring, @network, @notes)
  claim every other: [Valve] {
    if is_answer(other, @network, @notes) { other == @wiring }
  }
  // The untouched handle is in no note, and it's the only one that isn't.
  claim 0 <= @untouched < @wiring.size
  claim every handle in 0..@wiring.size { is_in_a_note(handle, @notes) == (handle != @untouched) }
  claim every note in @notes { are_distinct(note.handles, @wiring.size) }
  // A note speaks only of houses, which the player can see.
  claim every note in @notes { note.names_only(@network.houses) }
  // Each valve is on one pipe, so a handle closes the network in one place.
  claim every valve in 0..@network.valve_count {
    @network.pipes.count(pipe => pipe.valve == valve) == 1
  }
  // The map has no other valve, no house that's always dry, and at least one loop.
  claim @network.has_no_stray_valve() and @network.supplies_every_house() and @network.has_a_loop()
  // Each clue is that of the note at its index.
  claim @clues.size == @notes.size
  claim every at, note in @notes { is_clue_of(@clues[at], note, @network) }
  claim all_allow(@clues, @wiring)
  // Nobody has to guess: whatever right marks a sheet has, something follows until it's full.
  claim every sheet: Sheet {
    if sheet.allows(@wiring) and is_stuck(@clues, sheet) { sheet.is_full() }
  }

// An answer gives each handle a valve of its own, and makes every note true.
spec fn is_answer(wiring: [Valve], network: Network, notes: [Note]) -> Bool {
  is_wiring(wiring, network.valve_count) and every note in notes { note.is_true(network, wiring) }
}

// A clue has its note's handles, and each choice of valves that would explain the note, once.
spec fn is_clue_of(clue: Clue, note: Note, network: Network) -> Bool {
  clue.handles == note.handles and has_no_repeats(clue.choices) and every valves: [Valve] {
    clue.choices.has(valves) == note.has_explanation(network, valves)
  }
}

fn is_in_a_note(handle: Handle, notes: [Note]) -> Bool {
  notes.any(note => note.handles.has(handle))
}

fn clue_from(note: Note, network: Network) -> Clue {
  claim is_clue_of(result, note, network)
  claim every wiring: [Valve] {
    if is_wiring(wiring, network.valve_count)
        and are_distinct(note.handles, network.valve_count)
        and note.is_true(network, wiring) {
      result.allows(wiring)
    }
  }

  Clue { handles: note.handles, choices: note.explanations(network) }
}

// Returns none unless the network is sound, each valve is on one pipe, and the notes are true of
// `wiring`, name only houses and every handle but `untouched`, and lead to the whole wiring by
// deduction alone.
pub fn Puzzle.checked(
  network: Network,
  notes: [Note],
  wiring: [Valve],
  untouched: Handle,
) -> Puzzle? {
  claim if result is some(puzzle) {
    puzzle.network == network and puzzle.notes == notes and puzzle.wiring == wiring
  }

  size = network.valve_count
  if not is_wiring(wiring, size) { return none }
  if any valve in 0..size { network.pipes.count(pipe => pipe.valve == valve) != 1 } { return none }
  if not notes.all(note => note.names_only(network.houses)) { return none }
  if not notes.all(note => are_distinct(note.handles, size)) { return none }
  if not notes.all(
    note => note.is_explained_by(network, note.handles.map(handle => wiring[handle]))
  ) {
    return none
  }

  if not 0 <= untouched < size { return none }
  if any handle in 0..size { is_in_a_note(handle, notes) == (handle == untouched) } { return none }

  clues = notes.map(note => clue_from(note, network))
  var sheet = Sheet(size)
  proof starts_open(sheet)
  deduce(clues, edit sheet)
  if not sheet.is_full() { return none }

  // Deduction ruled out no answer, and a full sheet leaves room for only one.
  prove every other: [Valve] {
    if is_answer(other, network, notes) { other == wiring }
  } by {
    prove all_allow(clues, other) and all_allow(clues, wiring)
    allows_only_one(sheet, other, wiring)
  }

  // A player who's stuck has got at least as far as this did.
  prove every other: Sheet {
    if other.allows(wiring) and is_stuck(clues, other) { other.is_full() }
  } by {
    prove other.is_as_far_as(sheet)
    is_full_if_stuck(clues, other, sheet, wiring)
  }

  // This check comes last, since its facts would slow the proofs above.
  if not network.is_sound() { return none }
  Puzzle { network, notes, clues, wiring, untouched }
}

pub fn Puzzle.size(self) -> Size { @wiring.size }

// The sets of valves that would explain the note at this index, each in ascending order.
pub fn Puzzle.ways(self, at: Int) -> List<List<Valve>> {
  require 0 <= at < @notes.size
  claim never panics

  // Each set that explains the note is there once, and no other is.
  claim every valves: [Valve] {
    result.has(valves) == (is_ascending(valves) and @notes[at].has_explanation(@network, valves))
  }

  claim has_no_repeats(result)

  @clues[at].choices.filter(valves => valves == valves.sorted())
}

// The valves that the note's handles really closed, in ascending order.
pub fn Puzzle.real_way(self, at: Int) -> List<Valve> {
  require 0 <= at < @notes.size
  claim never panics
  claim result == valves_worked(@notes[at].handles, @wiring).sorted()

  @notes[at].handles.map(handle => @wiring[handle]).sorted()
}

pub spec fn is_ascending(valves: [Valve]) -> Bool {
  every i in 1..valves.size { valves[i - 1] < valves[i] }
}

// A player who closes the right valves in some other order has still found one of the ways.
pub proof fn any_order_is_a_way(puzzle: Puzzle, at: Int, valves: [Valve]) {
  require 0 <= at < puzzle.notes.size
  require puzzle.notes[at].has_explanation(puzzle.network, valves)
  claim puzzle.ways(at).has(valves.sorted())

  order_is_ignored(puzzle.network, valves, valves.sorted())
  prove are_distinct(valves.sorted(), puzzle.network.valve_count)
  prove is_ascending(valves.sorted())
}

// So a player who has found every way has found what really happened.
pub proof fn the_truth_is_a_way(puzzle: Puzzle, at: Int) {
  require 0 <= at < puzzle.notes.size

  spec closed = valves_worked(puzzle.notes[at].handles, puzzle.wiring)
  claim puzzle.ways(at).has(closed.sorted())

  any_order_is_a_way(puzzle, at, closed)
}

// That way has the valves of the note's handles, and no other handle's.
pub proof fn real_way_fits_the_wiring(puzzle: Puzzle, at: Int) {
  require 0 <= at < puzzle.notes.size
  claim puzzle.ways(at).has(puzzle.real_way(at))
  claim every handle, valve in puzzle.wiring {
    puzzle.real_way(at).has(valve) == puzzle.notes[at].handles.has(handle)
  }

  the_truth_is_a_way(puzzle, at)
}

// Whether the sheet's ticks make this note true. It's none until all of the note's handles have
// one.
pub fn Puzzle.bears_out(self, note: Note, sheet: Sheet) -> Bool? {
  claim (result is none) == any handle in note.handles { sheet.valve_of(handle) is none }
  claim every wiring: [Valve] {
    if every handle in note.handles {
      0 <= handle < wiring.size and sheet.valve_of(handle) == wiring[handle]
    } {
      result == note.is_true(@network, wiring)
    }
  }

  closed = sheet.valves_of(note.handles)
  if closed.size < note.handles.size { return none }
  note.is_explained_by(@network, closed)
}

pub fn Puzzle.is_solved_by(self, sheet: Sheet) -> Bool {
  require sheet.size() == @size()

  // A sheet wins exactly when it's full, and its ticks make every note true.
  claim result == (sheet.is_full() and sheet.allows(@wiring))
  claim every ticks: [Valve] {
    if ticks.size == @size()
        and (every handle in 0..@size() { sheet.valve_of(handle) == ticks[handle] }) {
      result == is_answer(ticks, @network, @notes)
    }
  }

  every handle in 0..@size() { sheet.valve_of(handle) == @wiring[handle] }
}

// The type's claims say these two things by way of helpers that `Puzzle.checked` calls too, so a
// slip in one of those would change the rule along with the check.
pub proof fn no_note_has_the_untouched_handle(puzzle: Puzzle) {
  claim every note in puzzle.notes { not note.handles.has(puzzle.untouched) }

  prove not is_in_a_note(puzzle.untouched, puzzle.notes)
}

pub proof fn each_handle_has_a_valve_of_its_own(puzzle: Puzzle) {
  claim puzzle.wiring.size == puzzle.network.valve_count
  claim every handle, valve in puzzle.wiring {
    0 <= valve < puzzle.network.valve_count
      and every other in 0..handle { puzzle.wiring[other] != valve }
  }
}

// So the notes tell any two valves apart: give each the other's handle, and some note is false.
pub proof fn valves_are_told_apart(puzzle: Puzzle, a: Handle, b: Handle) {
  require 0 <= a < b < puzzle.size()

  spec swapped = puzzle.wiring.with_item_at(a, puzzle.wiring[b]).with_item_at(b, puzzle.wiring[a])
  claim any note in puzzle.notes { not note.is_true(puzzle.network, swapped) }
}

// So its network has no twins either: closing one valve in place of the other, on the day of some
// note, would have made a difference to a house.
pub proof fn some_house_tells_them_apart(puzzle: Puzzle, a: Handle, b: Handle) {
  require 0 <= a < b < puzzle.size()

  spec swapped = puzzle.wiring.with_item_at(a, puzzle.wiring[b]).with_item_at(b, puzzle.wiring[a])
  claim any note in puzzle.notes {
    any house in puzzle.network.houses {
      has_route(puzzle.network, valves_worked(note.handles, puzzle.wiring), house)
        != has_route(puzzle.network, valves_worked(note.handles, swapped), house)
    }
  }

  valves_are_told_apart(puzzle, a, b)
}
