// The hint that's up, from when it's asked for until it goes.
import ./advice { advise }
import ./hint { hint_for }
import ./puzzle { Puzzle }
import ./saving { saved_work }
import ./sheet { Cell }
import ./stage { Stage }
import ./trial { map_trial }

pub helper hinting(puzzle: Puzzle, saved: saved_work, trial: map_trial) {
  pub var stage = Stage.unasked
  pub live outlined_cells = @stage.outlined_cells()

  pub fn ask() {
    // Saving comes first, since it brings in any marks that this tab hasn't heard of.
    saved.count_hint()

    hint = hint_for(puzzle, saved.work) else return
    @stage = :nudged(advise(hint, puzzle, saved.work))
    if hint.note_to_pick() is some(at) and trial.selected != at { trial.toggle_note(at) }
  }

  // Its words are chosen again, since other ways may have been found after the nudge.
  pub fn spell_out() {
    hint = @stage.hint() else return
    @stage = :spelled_out(advise(hint, puzzle, saved.work))
  }

  // Another tab may just have solved the puzzle. A hint can't spoil that, since `Hint.apply` rubs
  // out no right mark and adds no wrong one.
  pub fn follow() {
    hint = @stage.hint() else return
    saved.change_marks((_, it) => hint.apply(edit it))
    if hint is :missing_way(at, way) { trial.replay(at, way) }
    dismiss()
  }

  pub fn dismiss() { @stage = :unasked }

  pub fn dismiss_if_done() {
    if @stage.hint() is some(hint) and hint.is_done(saved.work) { dismiss() }
  }

  // A hint stays up while the player marks the squares that it outlines, until that's done.
  pub fn notice_marks(marked: [Cell]) {
    if marked.all(cell => @outlined_cells.has(cell)) { dismiss_if_done() } else { dismiss() }
  }
}
