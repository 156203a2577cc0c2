// The old notes, each with the ways to explain it that the player has found.
import browser
import icons { Icon }
import ./crossing { cells_to_cross }
import ./game { game }
import ./keyboard { focus_in_place }
import ./network { Valve }
import ./wording { handle_name, houses_text, way_text }

pub view Notes(play: game) {
  <section class="notes" aria-labelledby="notes-title">
    <h2 id="notes-title">"The old notes"</h2>
    <ol id="notes">
      for at in 0..play.puzzle.notes.size { <Slip play={play} at={at}/> }
    </ol>
    <p class="guide">
      "Pick a note, and close valves on the map until it comes true. Each question mark is a way "
      "that's still to be found."
    </p>
  </section>
}

// This has to match the query in style.css. Asking the row for its style would spare the copy, but
// would send every test that takes a hint to Chromium.
const while_notes_are_a_row = "(width < 68.75em)"

// Where the notes are a row, this brings one to its middle. `Window.scroll_into_view` would scroll
// the page too, and take the foreman's card from under the player's finger.
pub fn scroll_row_to(at: Int) {
  if not Window.matches_media(while_notes_are_a_row) { return }
  row = document.element("ol#notes")
  slip = row.children[at]
  (outer, inner) = (row.get_bounding_client_rect(), slip.get_bounding_client_rect())
  row.scroll_by(left: inner.x + inner.width / 2.0 - (outer.x + outer.width / 2.0))
}

fn title_id(at: Int) -> HtmlName { "note-title-{at}" }

view Slip(play: game, at: Int) {
  note = play.puzzle.notes[at]
  occasion = play.town.occasions[at]

  <li class="slip paper" class.selected={play.trial.selected == at}>
    <header>
      <button
        id={title_id(at)}
        class="plain"
        aria-pressed={play.trial.selected == at}
        aria-describedby="note-{at}"
        on.click={play.trial.toggle_note(at)}
      >
        "Note {at + 1}"
      </button>
      if play.puzzle.bears_out(note, play.sheet) is some(is_true) {
        <span class="verdict" class.clash={not is_true}>
          if is_true { "✓ fits grid" } else { "✗ clashes with grid" }
        </span>
      }
      <span class="date">{occasion.date}</span>
    </header>
    <p id="note-{at}">
      "Closed "
      for i, handle in note.handles key i {
        if i > 0 {
          {if i == note.handles.size - 1 { " and " } else { ", " }}
        }
        <b class="letter">{handle_name(handle)}</b>
      }
      " {occasion.reason}. "
      <b class="went-dry">{houses_text(note.dry, play.town)}</b>
      " went dry."
      if not note.wet.is_empty() {
        " "
        <b class="stayed-wet">{houses_text(note.wet, play.town)}</b>
        " still had water."
      }
    </p>
    <Ways play={play} at={at}/>
  </li>
}

// There's an empty place for each way that's still to be found.
view Ways(play: game, at: Int) {
  left = play.work.ways_left(play.puzzle, at)

  <div class="ways">
    for valves in play.work.ways_found(play.puzzle, at) key way_text(valves) {
      <FoundWay play={play} at={at} valves={valves}/>
    }
    for _i in 0..left { <span class="way unfound" aria-hidden="true">"?"</span> }
    if left > 0 {
      <span class="sr-only">"{left.with_noun("way", "ways")} still to find"</span>
    }
    <CrossOff play={play} at={at}/>
  </div>
}

// A win leaves the second button focusable, since another tab's win mustn't move the keyboard.
view FoundWay(play: game, at: Int, valves: [Valve]) {
  is_struck = play.work.is_struck(at, valves)
  is_hinted = play.hints.stage.outlines_way(at, valves)

  <span class="found" class.struck={is_struck} class.hinted={is_hinted}>
    <button
      class="plain way"
      aria-label="Close {way_text(valves)} for note {at + 1}"
      aria-current={play.trial.selected == at and play.trial.closed == valves}
      on.click={play.trial.replay(at, valves)}
    >
      {way_text(valves)}
    </button>
    <button
      class="plain strike"
      title={if is_struck { "Put it back" } else { "Strike it through" }}
      aria-label="Strike {way_text(valves)} for note {at + 1}"
      aria-pressed={is_struck}
      aria-disabled={play.is_solved}
      on.click={play.set_struck(at, valves, not is_struck)}
    >
      <Icon name={if is_struck { icons.undo_2 } else { icons.strikethrough }}/>
    </button>
  </span>
}

// Pressing it disables it, so it hands the keyboard to its note.
view CrossOff(play: game, at: Int) {
  count = cells_to_cross(play.puzzle, play.work, at).size

  <button
    class="small cross-off"
    class.primary={count > 0}
    aria-describedby={title_id(at)}
    disabled={count == 0}
    on.click={
      play.cross_off(at)
      focus_in_place(title_id(at))
    }
  >
    if count == 0 { "Cross off" } else { "Cross off {count}" }
  </button>
}
