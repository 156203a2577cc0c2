// One puzzle's work as it's saved in the browser, and this tab's Undo.
//
// Another tab may have saved since this one last heard. So a change is given as a closure, which is
// run on the newest work, and has to test for itself whatever it depends on.
import storage
import extra/undo
import ./network { Valve }
import ./puzzle { Puzzle }
import ./work { Marks, Work, read_work }

// Which way to step through the history of the marks.
pub type Direction = undo | redo

// `on.win` runs when a change in this tab solves the puzzle. When another tab's save is heard,
// `on.outside_marks` runs if it changed the marks, and `on.outside_other` if it didn't.
pub helper saved_work(key: Str, puzzle: Puzzle, on.win, on.outside_marks, on.outside_other) {
  live slot = storage.slot(
    key,
    Work(puzzle.size()),
    from_text: read_work(_, puzzle.size()),
    on.outside_change: catch_up(),
  )

  pub live work = @slot.value
  pub live is_solved = puzzle.is_solved_by(@work.sheet)
  live marks = @work.marks()
  pub live has_marks = @marks != Marks(puzzle.size())

  var history = undo.History<Marks>.new()
  pub live can_undo = @history.can_undo()
  pub live can_redo = @history.can_redo()

  // The marks that the history leads up to.
  var known_marks = copy @marks

  // If another tab changes the marks, Undo mustn't take that back.
  fn catch_up() {
    if @marks == @known_marks { return on.outside_other() }
    @known_marks = @marks
    @history.clear()
    on.outside_marks()
  }

  // A solved puzzle takes no more marks, so that a stray click can't spoil it.
  pub fn change_if_unsolved(change: pure fn(Puzzle, edit Work)) {
    change_marks((played, it) => if not played.is_solved_by(it.sheet) { change(played, edit it) })
  }

  // Makes a change as one step of Undo, even to a solved puzzle.
  pub fn change_marks(change: pure fn(Puzzle, edit Work)) {
    before = save_marks(change)
    if @marks != before { @history.record(before) }
  }

  // Does nothing if another tab turns out to have changed the marks.
  pub fn retrace(direction: Direction) {
    shown = copy @marks
    var restored = copy @marks
    has_step = match direction {
      :undo => @history.undo(edit restored)
      :redo => @history.redo(edit restored)
    }

    if has_step {
      _ = save_marks((_, it) => if it.marks() == shown { it.set_marks(restored) })
    }
  }

  // Ways and hints aren't marks, so these two are no step of Undo.
  pub fn jot_down(at: Int, way: [Valve]) { _ = save((_, it) => it.jot_down(at, way)) }

  pub fn count_hint() {
    _ = save((played, it) => if not played.is_solved_by(it.sheet) { it.count_hint() })
  }

  // Saves a change that may win the puzzle.
  fn save_marks(change: pure fn(Puzzle, edit Work)) -> Marks {
    before = save(change)
    @known_marks = @marks
    if @is_solved and not puzzle.is_solved_by(before.sheet) { on.win() }
    before
  }

  // Returns the marks that the newest work had before the change.
  fn save(change: pure fn(Puzzle, edit Work)) -> Marks {
    // The slot may run its closure again, so that can't read a var or a helper's parameter. That's
    // why the puzzle is put in a local here, and handed to each change.
    played = puzzle
    @slot.change(it => {
      before = it.marks()
      change(played, edit it)
      before
    })
  }
}
