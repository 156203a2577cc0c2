// The state of one puzzle while it's being played.
import widgets/dialog
import ./advice { advise }
import ./crossing
import ./hint { hint_for }
import ./level { Level }
import ./network { Valve }
import ./saving { Direction, saved_work }
import ./settling
import ./sheet { Cell, Mark }
import ./stage { Stage }
import ./town { Town }
import ./trial { map_trial }

// `on.win` runs when a move in this tab solves the puzzle.
pub helper game(level: Level, number: Int, on.win) {
  pub live town = Town(level, number)
  pub live puzzle = @town.puzzle

  live saved = saved_work(
    "work/{level.name}/{number}",
    @puzzle,
    on.win: on.win(),
    on.outside_marks: dismiss_hint(),
    on.outside_other: review_hint([]),
  )

  pub live trial = map_trial(@puzzle, @saved, on.find: review_hint([]))

  pub live work = @saved.work
  pub live sheet = @work.sheet
  pub live is_solved = @saved.is_solved
  pub live has_marks = @saved.has_marks
  pub live can_undo = @saved.can_undo
  pub live can_redo = @saved.can_redo

  pub var stage = Stage.unasked
  pub live hinted_cells = @stage.outlined_cells()

  pub fn mark(cell: Cell, new_mark: Mark) {
    @saved.change_if_unsolved((_, it) => it.sheet.mark(cell, new_mark))
    review_hint([cell])
  }

  pub fn cross_off(at: Int) {
    cells = crossing.cells_to_cross(@puzzle, @work, at)
    @saved.change_if_unsolved((played, it) => crossing.cross_off(played, edit it, at))
    review_hint(cells)
  }

  // A hint goes once it's been carried out, or when a square that it doesn't show is marked.
  fn review_hint(marked: [Cell]) {
    hint = @stage.hint() else return
    if hint.is_done(@work) or not marked.all(cell => @hinted_cells.has(cell)) { dismiss_hint() }
  }

  pub fn set_struck(at: Int, valves: [Valve], is_struck: Bool) {
    @saved.change_if_unsolved((_, it) => it.set_struck(at, valves, is_struck))
    dismiss_hint()
  }

  pub live can_settle =
    @trial.selected is some(at) and settling.can_settle(@puzzle, @work, at, @trial.closed)

  // Takes the closed valves to be what really happened on the day of the picked note.
  pub fn settle() {
    at = @trial.selected else return
    way = @trial.closed
    @saved.change_if_unsolved((played, it) => settling.settle(played, edit it, at, way))
    dismiss_hint()
  }

  pub fn retrace(direction: Direction) {
    @saved.retrace(direction)
    dismiss_hint()
  }

  // A solved puzzle is cleared at once, unless another tab turns out to have started it again.
  pub action clear_marks() {
    skip if running

    if @is_solved {
      @saved.change_marks((played, it) => if played.is_solved_by(it.sheet) { it.rub_out() })
      if not @has_marks { return }
    }

    is_sure = await dialog.confirm(
      "Rub out all your marks?",
      accept: "Rub them out",
      decline: "Keep them",
      is_destructive: true,
    )

    if is_sure { rub_out_marks() }
  }

  fn rub_out_marks() {
    @saved.change_marks((_, it) => it.rub_out())
    dismiss_hint()
  }

  pub fn ask_for_hint() {
    // Saving comes first, since it brings in any marks that this tab hasn't heard of.
    @saved.count_hint()

    hint = hint_for(@puzzle, @work) else return
    @stage = :nudged(advise(hint, @puzzle, @work))
    if hint.note_to_pick() is some(at) and @trial.selected != at { @trial.toggle_note(at) }
  }

  // Its words are chosen again, since other ways may have been found after the nudge.
  pub fn spell_out_hint() {
    hint = @stage.hint() else return
    @stage = :spelled_out(advise(hint, @puzzle, @work))
  }

  pub fn follow_hint() {
    hint = @stage.hint() else return
    @saved.change_marks((_, it) => hint.apply(edit it))
    if hint is :missing_way(at, way) { @trial.replay(at, way) }
    dismiss_hint()
  }

  pub fn dismiss_hint() { @stage = :unasked }
}
