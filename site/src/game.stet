// The state of one puzzle while it's being played.
import storage
import extra/undo
import widgets/dialog
import ./advice { advise }
import ./crossing
import ./hint { hint_for }
import ./level { Level }
import ./network { Valve }
import ./settling
import ./sheet { Cell, Mark }
import ./stage { Stage }
import ./town { Town }
import ./work { Marks, Work, read_work }

// `on.win` runs when a move in this tab solves the puzzle.
pub helper game(level: Level, number: Int, on.win) {
  pub live town = Town(level, number)
  pub live puzzle = @town.puzzle

  // The valves that are closed on the map, in ascending order.
  pub var closed: List<Valve> = []
  pub live flow = @puzzle.network.flow(@closed)

  // The index of the note that the player is trying to explain.
  pub var selected: Int? = 0
  pub live note = @selected.map(at => @puzzle.notes[at])

  live saved = storage.slot(
    "work/{level.name}/{number}",
    Work(level.valves),
    from_text: read_work(_, level.valves),
    on.outside_change: catch_up(),
  )

  pub live work = @saved.value
  pub live sheet = @work.sheet
  live marks = @work.marks()
  pub live has_marks = @marks != Marks(level.valves)
  pub var history = undo.History<Marks>.new()

  // The marks that the history leads up to, and that any hint is about.
  var known_marks = copy @marks

  // If another tab changes the marks, Undo mustn't take that back, and a hint may be out of date.
  fn catch_up() {
    if @marks == @known_marks { return review_hint([]) }
    @known_marks = @marks
    @history.clear()
    dismiss_hint()
  }

  pub live is_solved = @puzzle.is_solved_by(@sheet)

  // The water goes back on all over town, and the wall is free to play with.
  task celebrate {
    run while @is_solved

    @selected = none
    @closed = []
  }

  pub var stage = Stage.unasked
  pub live hinted_cells = @stage.outlined_cells()

  // A solved puzzle takes no more marks, so that a stray click can't spoil it.
  pub fn mark(cell: Cell, new_mark: Mark) {
    played = @puzzle
    change_marks(it => if not played.is_solved_by(it.sheet) { it.sheet.mark(cell, new_mark) })
    review_hint([cell])
  }

  pub fn cross_off(at: Int) {
    played = @puzzle
    cells = crossing.cells_to_cross(played, @work, at)
    change_marks(it => crossing.cross_off(played, edit it, at))
    review_hint(cells)
  }

  // A hint goes once it's been carried out, or when a square that it doesn't show is marked.
  fn review_hint(marked: [Cell]) {
    hint = @stage.hint() else return
    if hint.is_done(@work) or not marked.all(cell => @hinted_cells.has(cell)) { dismiss_hint() }
  }

  pub fn set_struck(at: Int, valves: [Valve], is_struck: Bool) {
    played = @puzzle
    change_marks(it => if not played.is_solved_by(it.sheet) {
      it.set_struck(at, valves, is_struck)
    })

    dismiss_hint()
  }

  pub live can_settle = @selected is some(at) and settling.can_settle(@puzzle, @work, at, @closed)

  // Takes the closed valves to be what really happened on the day of the picked note.
  pub fn settle() {
    at = @selected else return
    (played, way) = (@puzzle, @closed)
    change_marks(it => settling.settle(played, edit it, at, way))
    dismiss_hint()
  }

  pub fn undo_mark() {
    var earlier = copy @marks
    if @history.undo(edit earlier) { restore_marks(earlier) }
    dismiss_hint()
  }

  pub fn redo_mark() {
    var later = copy @marks
    if @history.redo(edit later) { restore_marks(later) }
    dismiss_hint()
  }

  // A solved puzzle is cleared at once, unless another tab turns out to have started it again.
  pub action clear_marks() {
    skip if running

    if @is_solved {
      played = @puzzle
      change_marks(it => if played.is_solved_by(it.sheet) { it.set_marks(Marks(it.sheet.size())) })
      if not @has_marks { return }
    }

    is_sure = await dialog.confirm(
      "Rub out all your marks?",
      accept: "Rub them out",
      decline: "Keep them",
      is_destructive: true,
    )

    if is_sure { rub_out_marks() }
  }

  fn rub_out_marks() {
    change_marks(it => it.set_marks(Marks(it.sheet.size())))
    dismiss_hint()
  }

  // Makes a change as one step of Undo.
  fn change_marks(make_change: pure fn(edit Work)) {
    before = save_marks(make_change)
    if @marks != before { @history.record(before) }
  }

  // Does nothing if another tab turns out to have changed the marks.
  fn restore_marks(restored: Marks) {
    shown = copy @marks
    _ = save_marks(it => if it.marks() == shown { it.set_marks(restored) })
  }

  // Changes the newest saved work, which this tab may not have heard of. Returns the marks it had.
  fn save_marks(make_change: pure fn(edit Work)) -> Marks {
    before = @saved.change(it => {
      newest = it.marks()
      make_change(edit it)
      newest
    })

    @known_marks = @marks
    if @is_solved and not @puzzle.is_solved_by(before.sheet) { on.win() }
    before
  }

  pub fn ask_for_hint() {
    // Saving comes first, since it brings in any marks that this tab hasn't heard of.
    played = @puzzle
    @saved.change(it => if not played.is_solved_by(it.sheet) { it.count_hint() })

    hint = hint_for(@puzzle, @work) else return
    @stage = :nudged(advise(hint, @puzzle, @work))
    if hint.note_to_pick() is some(at) and @selected != at { toggle_note(at) }
  }

  // Its words are chosen again, since other ways may have been found after the nudge.
  pub fn spell_out_hint() {
    hint = @stage.hint() else return
    @stage = :spelled_out(advise(hint, @puzzle, @work))
  }

  pub fn follow_hint() {
    hint = @stage.hint() else return
    change_marks(it => hint.apply(edit it))
    if hint is :missing_way(at, way) { replay(at, way) }
    dismiss_hint()
  }

  pub fn dismiss_hint() { @stage = :unasked }

  // A note starts with the valves closed that its handles are matched to so far.
  pub fn toggle_note(at: Int) {
    @selected = if @selected == at { none } else { at }
    try_closing(if @note is some(note) { @sheet.valves_of(note.handles) } else { [] })
  }

  pub fn replay(at: Int, valves: [Valve]) {
    @selected = at
    try_closing(valves)
  }

  pub fn toggle_valve(valve: Valve) {
    try_closing(
      if @closed.has(valve) { @closed.filter(it => it != valve) } else { @closed + [valve] }
    )
  }

  pub fn try_closing(valves: [Valve]) {
    way = valves.sorted()
    @closed = way
    if @selected is some(at) and @puzzle.ways(at).has(way) {
      @saved.change(it => it.jot_down(at, way))
      review_hint([])
    }
  }
}
