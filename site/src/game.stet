// The state of one puzzle while it's being played.
import storage
import extra/undo
import widgets/dialog
import ./advice { Advice, advise }
import ./hint { hint_for }
import ./level { Level }
import ./network { Valve }
import ./sheet { Cell, Mark, Sheet }
import ./town { Town }
import ./work { Work, read_work }

// `on.win` runs when a move in this tab solves the puzzle.
pub helper game(level: Level, number: Int, on.win) {
  pub live town = Town(level, number)
  pub live puzzle = @town.puzzle

  // The valves that are closed on the map, in ascending order.
  pub var closed: List<Valve> = []
  pub live flow = @puzzle.network.flow(@closed)

  // The index of the note that the player is trying to explain.
  pub var selected: Int? = 0
  pub live note = @selected.map(at => @puzzle.notes[at])

  live saved = storage.slot(
    "work/{level.name}/{number}",
    Work(level.valves),
    from_text: read_work(_, level.valves),
    on.outside_change: catch_up(),
  )

  pub live work = @saved.value
  pub live sheet = @work.sheet
  pub var history = undo.History<Sheet>.new()

  // The sheet that the history leads up to, and that any hint is about.
  var known_sheet = copy @sheet

  // If another tab changes the sheet, Undo mustn't take that back, and a hint may be out of date.
  fn catch_up() {
    if @sheet == @known_sheet { return }
    @known_sheet = @sheet
    @history.clear()
    dismiss_hint()
  }

  pub live is_solved = @puzzle.is_solved_by(@sheet)

  // The water goes back on all over town, and the wall is free to play with.
  task celebrate {
    run while @is_solved

    @selected = none
    @closed = []
  }

  // A hint begins as a nudge, and is only spelled out if the player asks again.
  pub var advice: Advice? = none
  pub var is_spelled_out = false
  pub live hinted_cells = if @is_spelled_out { @advice?.hint.cells() else [] } else { [] }

  // A solved sheet takes no more marks, so that a stray click can't spoil it.
  pub fn mark(cell: Cell, new_mark: Mark) {
    played = @puzzle
    change_sheet(it => if not played.is_solved_by(it) { it.mark(cell, new_mark) })

    // A hint stays up while the player is making its marks by hand.
    if @advice is some(advice) and (advice.hint.is_done(@sheet) or not @hinted_cells.has(cell)) {
      dismiss_hint()
    }
  }

  pub fn undo_mark() {
    var earlier = copy @sheet
    if @history.undo(edit earlier) { restore_sheet(earlier) }
    dismiss_hint()
  }

  pub fn redo_mark() {
    var later = copy @sheet
    if @history.redo(edit later) { restore_sheet(later) }
    dismiss_hint()
  }

  // A solved sheet is cleared at once, unless another tab turns out to have started it again.
  pub action clear_sheet() {
    skip if running

    if @is_solved {
      played = @puzzle
      change_sheet(it => if played.is_solved_by(it) { it = Sheet(it.size()) })
      if @sheet == Sheet(level.valves) { return }
    }

    is_sure = await dialog.confirm(
      "Rub out all your marks?",
      accept: "Rub them out",
      decline: "Keep them",
      is_destructive: true,
    )

    if is_sure { rub_out_marks() }
  }

  fn rub_out_marks() {
    change_sheet(it => it = Sheet(it.size()))
    dismiss_hint()
  }

  // Makes a change as one step of Undo.
  fn change_sheet(make_change: pure fn(edit Sheet)) {
    before = save_sheet(make_change)
    if @sheet != before { @history.record(before) }
  }

  // Does nothing if another tab turns out to have changed the sheet.
  fn restore_sheet(restored: Sheet) {
    shown = copy @sheet
    _ = save_sheet(it => if it == shown { it = restored })
  }

  // Changes the newest saved sheet, which this tab may not have heard of yet. Returns what it was.
  fn save_sheet(make_change: pure fn(edit Sheet)) -> Sheet {
    before = @saved.change(it => {
      newest = copy it.sheet
      make_change(edit it.sheet)
      newest
    })

    @known_sheet = @sheet
    if @is_solved and not @puzzle.is_solved_by(before) { on.win() }
    before
  }

  pub fn ask_for_hint() {
    // Saving comes first, since it brings in any marks that this tab hasn't heard of.
    played = @puzzle
    @saved.change(it => if not played.is_solved_by(it.sheet) { it.count_hint() })

    hint = hint_for(@puzzle, @sheet) else return
    @advice = advise(hint, @puzzle, @sheet)
    if hint is :step(:rule_out(at, _)) and @selected != at { toggle_note(at) }
  }

  pub fn spell_out_hint() { @is_spelled_out = true }

  pub fn follow_hint() {
    hint = @advice?.hint else return
    change_sheet(it => hint.apply(edit it))
    dismiss_hint()
  }

  pub fn dismiss_hint() {
    @advice = none
    @is_spelled_out = false
  }

  // A note starts with the valves closed that its handles are matched to so far.
  pub fn toggle_note(at: Int) {
    @selected = if @selected == at { none } else { at }
    try_closing(if @note is some(note) { @sheet.valves_of(note.handles) } else { [] })
  }

  pub fn replay(at: Int, valves: [Valve]) {
    @selected = at
    try_closing(valves)
  }

  pub fn toggle_valve(valve: Valve) {
    try_closing(
      if @closed.has(valve) { @closed.filter(it => it != valve) } else { @closed + [valve] }
    )
  }

  pub fn try_closing(valves: [Valve]) {
    way = valves.sorted()
    @closed = way
    if @selected is some(at) and @puzzle.ways(at).has(way) {
      @saved.change(it => it.jot_down(at, way))
    }
  }
}
