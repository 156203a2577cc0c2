// What the player is trying on the map: a note to explain, and the valves that are closed. None of
// this is saved, but a way that explains the note is jotted down.
import ./network { Valve }
import ./puzzle { Puzzle }
import ./saving { saved_work }

// `on.find` runs once a way has been jotted down, even if it had been found before.
pub helper map_trial(puzzle: Puzzle, saved: saved_work, on.find) {
  // These are in ascending order, as a way's valves are.
  pub var closed: List<Valve> = []
  pub live flow = puzzle.network.flow(@closed)

  // The index of the picked note, and that note.
  pub var selected: Int? = 0
  pub live note = @selected.map(at => puzzle.notes[at])

  // The water goes back on all over town, and the wall is free to play with.
  task celebrate {
    run while saved.is_solved

    @selected = none
    @closed = []
  }

  // A note starts with the valves closed that its handles are matched to so far.
  pub fn toggle_note(at: Int) {
    @selected = if @selected == at { none } else { at }
    try_closing(if @note is some(note) { saved.work.sheet.valves_of(note.handles) } else { [] })
  }

  pub fn replay(at: Int, valves: [Valve]) {
    @selected = at
    try_closing(valves)
  }

  pub fn toggle_valve(valve: Valve) {
    try_closing(
      if @closed.has(valve) { @closed.filter(it => it != valve) } else { @closed + [valve] }
    )
  }

  pub fn open_all() { try_closing([]) }

  fn try_closing(valves: [Valve]) {
    way = valves.sorted()
    @closed = way
    if @selected is some(at) and puzzle.ways(at).has(way) {
      saved.jot_down(at, way)
      on.find()
    }
  }
}
