// One puzzle while it's being played. This joins the saved work, the trial on the map and the hint,
// and has the player's moves, each of which changes the marks and then tells the hint.
import widgets/dialog
import ./crossing
import ./hinting { hinting }
import ./level { Level }
import ./network { Valve }
import ./saving { Direction, saved_work }
import ./settling
import ./sheet { Cell, Mark }
import ./town { Town }
import ./trial { map_trial }

// `on.win` runs when a move in this tab solves the puzzle.
pub helper game(level: Level, number: Int, on.win) {
  pub live town = Town(level, number)
  pub live puzzle = @town.puzzle

  // This is private, so that a view can't change the marks without the hint being told.
  live saved = saved_work(
    "work/{level.name}/{number}",
    @puzzle,
    on.win: on.win(),
    on.outside_marks: @hints.dismiss(),
    on.outside_other: @hints.dismiss_if_done(),
  )

  pub live work = @saved.work
  pub live sheet = @work.sheet
  pub live is_solved = @saved.is_solved
  pub live has_marks = @saved.has_marks
  pub live can_undo = @saved.can_undo
  pub live can_redo = @saved.can_redo

  pub live trial = map_trial(@puzzle, @saved, on.find: @hints.dismiss_if_done())
  pub live hints = hinting(@puzzle, @saved, @trial)

  pub fn mark(cell: Cell, new_mark: Mark) {
    @saved.change_if_unsolved((_, it) => it.sheet.mark(cell, new_mark))
    @hints.notice_marks([cell])
  }

  pub fn cross_off(at: Int) {
    cells = crossing.cells_to_cross(@puzzle, @work, at)
    @saved.change_if_unsolved((played, it) => crossing.cross_off(played, edit it, at))
    @hints.notice_marks(cells)
  }

  pub fn set_struck(at: Int, valves: [Valve], is_struck: Bool) {
    @saved.change_if_unsolved((_, it) => it.set_struck(at, valves, is_struck))
    @hints.dismiss()
  }

  pub live can_settle =
    @trial.selected is some(at) and settling.can_settle(@puzzle, @work, at, @trial.closed)

  // Takes the closed valves to be what really happened on the day of the picked note.
  pub fn settle() {
    at = @trial.selected else return
    way = @trial.closed
    @saved.change_if_unsolved((played, it) => settling.settle(played, edit it, at, way))
    @hints.dismiss()
  }

  pub fn retrace(direction: Direction) {
    @saved.retrace(direction)
    @hints.dismiss()
  }

  // A solved puzzle is cleared at once, unless another tab turns out to have started it again.
  pub action clear_marks() {
    skip if running

    if @is_solved {
      @saved.change_marks((played, it) => if played.is_solved_by(it.sheet) { it.rub_out() })
      if not @has_marks { return }
    }

    is_sure = await dialog.confirm(
      "Rub out all your marks?",
      accept: "Rub them out",
      decline: "Keep them",
      is_destructive: true,
    )

    if is_sure { rub_out_marks() }
  }

  fn rub_out_marks() {
    @saved.change_marks((_, it) => it.rub_out())
    @hints.dismiss()
  }
}
