// The grid of handles against valves.
import icons { Icon }
import ./game { game }
import ./sheet { Cell, Sheet }
import ./wording { handle_name, valve_name }

pub view GridSheet(play: game) {
  size = play.puzzle.size()

  <section aria-labelledby="grid-title">
    <h2 id="grid-title">
      "Your grid " <small>"{play.sheet.tick_count()} of {size} matched"</small>
    </h2>
    <div class="paper pad">
      <Grid play={play}/>
      <p class="key">
        if play.is_solved {
          "Clear the grid to play this one again."
        } else {
          "Click a square once to rule it out, and again to match it."
        }
      </p>
      <div class="tools">
        <button class="small" disabled={not play.can_undo} on.click={play.retrace(:undo)}>
          <Icon name={icons.undo_2}/>"Undo"
        </button>
        <button class="small" disabled={not play.can_redo} on.click={play.retrace(:redo)}>
          <Icon name={icons.redo_2}/>"Redo"
        </button>
        <button class="small" disabled={not play.has_marks} on.click={play.clear_marks()}>
          <Icon name={icons.eraser}/>"Clear"
        </button>
      </div>
    </div>
  </section>
}

// The grid is one stop for the Tab key, and the arrow keys move inside it.
view Grid(play: game) {
  var cursor = Cell { handle: 0, valve: 0 }

  fn move_cursor(down: Int, across: Int) {
    last = play.puzzle.size() - 1
    Window.focus(square_id(Cell {
      handle: (@cursor.handle + down).clamp(0, last),
      valve: (@cursor.valve + across).clamp(0, last),
    }))
  }

  <table
    aria-label="Handles against valves"
    style.--squares={play.puzzle.size()}
    on.keydown={
      if event.ctrl or event.meta or event.alt { return }
      match event.key {
        "ArrowUp" => move_cursor(-1, 0)
        "ArrowDown" => move_cursor(1, 0)
        "ArrowLeft" => move_cursor(0, -1)
        "ArrowRight" => move_cursor(0, 1)
        "x" | "X" => play.mark(@cursor, :cross)
        "m" | "M" => play.mark(@cursor, :tick)
        "Backspace" | "Delete" => play.mark(@cursor, :blank)
        else => return
      }
      event.prevent_default()
    }
  >
    <caption>"Handles down the side, valves along the top"</caption>
    <thead>
      <tr>
        <td></td>
        for valve in 0..play.puzzle.size() {
          <th scope="col" class.lit={play.trial.closed.has(valve)}>
            <span>{valve_name(valve)}</span>
          </th>
        }
      </tr>
    </thead>
    <tbody>
      for handle in 0..play.puzzle.size() {
        <tr class.lit={play.trial.note is some(note) and note.handles.has(handle)}>
          <th scope="row"><span>{handle_name(handle)}</span></th>
          for valve in 0..play.puzzle.size() {
            <Square play={play} cell={Cell { handle, valve }} cursor={edit @cursor}/>
          }
        </tr>
      }
    </tbody>
  </table>
}

fn square_id(cell: Cell) -> HtmlName { "square-{cell.handle}-{cell.valve}" }

// How a square looks. One that's `implied` has no mark, but a tick elsewhere rules it out.
table Look | symbol: Str | description: Str {
  unmarked | ""          | "open"
  implied  | "·"         | "ruled out by a match"
  crossed  | "✕"         | "ruled out"
  matched  | "✓"         | "matched"
}

fn look_of(cell: Cell, sheet: Sheet) -> Look {
  match sheet.mark_at(cell) {
    :tick => :matched
    :cross => :crossed
    :blank => if sheet.is_possible(cell) { :unmarked } else { :implied }
  }
}

view Square(play: game, cell: Cell, edit cursor: Cell) {
  look = look_of(cell, play.sheet)

  <td class.lit={play.trial.closed.has(cell.valve)}>
    <button
      id={square_id(cell)}
      class="plain square {look.name}"
      class.hinted={play.hints.outlined_cells.has(cell)}
      tabindex={if cell == @cursor { 0 } else { -1 }}
      aria-label="Handle {handle_name(cell.handle)}, valve {valve_name(cell.valve)}: {look.description}"
      on.focus={@cursor = cell}
      on.click={play.mark(cell, play.sheet.next_mark(cell))}
      on.contextmenu.prevent={play.mark(cell, if look == :matched { :blank } else { :tick })}
    >
      {look.symbol}
    </button>
  </td>
}
