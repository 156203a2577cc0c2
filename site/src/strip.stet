// The strip under the map, which says what the closed valves do, and has two buttons.
//
// A mark mustn't change its height, or a page that's scrolled to its foot would move the map. So
// blanks keep the room of the words and the button that a mark can take away.
import ./crossing { cells_to_cross }
import ./game { game }
import ./keyboard { focus_in_place }
import ./wording { supply_text, trial_text }

const settle_label = "That's what happened"

pub view Strip(play: game) {
  is_explained =
    play.trial.note is some(note) and note.is_explained_by(play.puzzle.network, play.trial.closed)

  <footer class="strip" class.explained={is_explained}>
    <Words play={play}/>
    <Buttons play={play}/>
  </footer>
}

// The blank has the words at their longest, with the advice to cross out.
view Words(play: game) {
  fn title(at: Int) -> Text { "Note {at + 1}. " }

  fn words(at: Int, can_cross: Bool) -> Text {
    ways_left = play.work.ways_left(play.puzzle, at)
    trial_text(play.town, play.puzzle.notes[at], play.trial.closed, ways_left, can_cross)
  }

  <div class="overlaid words">
    <p role="status">
      if play.trial.selected is some(at) {
        <b>{title(at)}</b>
        {words(at, can_cross: not cells_to_cross(play.puzzle, play.work, at).is_empty())}
      } else {
        {supply_text(play.town, play.trial.closed)}
      }
    </p>
    if play.trial.selected is some(at) {
      <div>
        <b data-room-for={title(at)}></b>
        <span data-room-for={words(at, can_cross: true)}></span>
      </div>
    }
  </div>
}

// The box takes the keyboard if its first button goes unpressed, as at a Redo.
view Buttons(play: game) {
  <div class="buttons" tabindex="-1">
    if play.can_settle {
      <button
        class="small primary"
        on.click={
          play.settle()
          focus_in_place("open-all")
        }
      >
        {settle_label}
      </button>
    } else {
      <span class="button small" data-room-for={settle_label}></span>
    }
    <button
      id="open-all"
      class="small"
      disabled={play.trial.closed.is_empty()}
      on.click={play.trial.open_all()}
    >
      "Open all"
    </button>
  </div>
}
