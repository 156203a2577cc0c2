// The grid of handles against valves, as a player or the solver fills it in.
import json { Json }
import ./lists { has_no_repeats }
import ./network { Valve }

part proofs/sheet

// Handles are numbered from 0, as valves are.
pub type Handle = Int

// A wiring lists the valve that each handle works. Every valve has exactly one handle.
pub fn is_wiring(wiring: [Valve], size: Size) -> Bool {
  wiring.size == size
    and wiring.all(valve => 0 <= valve < size)
    and (every valve in 0..size { wiring.has(valve) })
    and every a in 0..size {
      every b in 0..a { wiring[a] != wiring[b] }
    }
}

pub data Cell { handle: Handle, valve: Valve }

// Two different cells of one row or one column, which can't both be matches.
pub spec fn are_rivals(a: Cell, b: Cell) -> Bool { (a.handle == b.handle) != (a.valve == b.valve) }

pub type Mark = blank | cross | tick

data Row { ticked: Valve? = none, crossed: List<Valve> = [] }
Row is Json

// A row has room for one tick, so no handle is matched to two valves.
pub type Sheet { rows: List<Row> }
  // Nor is a valve matched to two handles.
  // allow(slow-guard): a sheet has a dozen rows at most, and comes from this browser.
  claim every a in 0..@rows.size {
    every b in 0..a {
      @rows[a].ticked is none or @rows[a].ticked != @rows[b].ticked
    }
  }
  // No cross hides under a tick, to turn up when the tick is moved.
  claim every row in @rows { row.crossed.all(valve => row.ticked != valve) }

pub Sheet is Json

pub fn Sheet.new(size: Size) -> Sheet {
  claim result.size() == size
  claim every cell: Cell {
    if result.has_row(cell) { result.mark_at(cell) == :blank }
  }

  Sheet { rows: List.filled(size, Row {}) }
}

pub fn Sheet.size(self) -> Size { @rows.size }

pub fn Sheet.has_row(self, cell: Cell) -> Bool { 0 <= cell.handle < @size() }

// Whether this could be the sheet of a puzzle that has `size` handles and valves.
pub fn Sheet.fits(self, size: Size) -> Bool {
  claim result == (@size() == size and @has_no_stray_tick())

  prove every handle, row in @rows {
    if row.ticked is some(valve) { @mark_at(Cell { handle, valve }) == :tick }
  }

  @size() == size
    and @rows.all(row => row.ticked is none or row.ticked is some(valve) and 0 <= valve < size)
}

pub spec fn Sheet.has_no_stray_tick(self) -> Bool {
  every cell: Cell {
    if @has_row(cell) and @mark_at(cell) == :tick { 0 <= cell.valve < @size() }
  }
}

pub fn Sheet.valve_of(self, handle: Handle) -> Valve? { @rows[handle].ticked }

pub fn Sheet.handle_of(self, valve: Valve) -> Handle? {
  @rows.find_where(row => row.ticked == valve)
}

pub fn Sheet.mark_at(self, cell: Cell) -> Mark {
  require @has_row(cell)
  claim never panics

  row = @rows[cell.handle]
  if row.ticked == cell.valve { return :tick }
  if row.crossed.has(cell.valve) { :cross } else { :blank }
}

// A tick rules out the rest of its row and column, without any crosses being written there.
pub fn Sheet.is_possible(self, cell: Cell) -> Bool {
  require @has_row(cell)
  claim never panics
  claim result == (@mark_at(cell) != :cross and not @has_ticked_rival(cell))

  prove if @valve_of(cell.handle) is some(valve) { @mark_at(Cell { ..cell, valve }) == :tick }
  prove if @handle_of(cell.valve) is some(handle) { @mark_at(Cell { ..cell, handle }) == :tick }

  if @valve_of(cell.handle) is some(valve) { return valve == cell.valve }
  @mark_at(cell) != :cross and @handle_of(cell.valve) is none
}

pub spec fn Sheet.has_ticked_rival(self, cell: Cell) -> Bool {
  any other: Cell {
    @has_row(other) and are_rivals(cell, other) and @mark_at(other) == :tick
  }
}

// The cell is neither ticked nor ruled out.
pub fn Sheet.is_open(self, cell: Cell) -> Bool {
  0 <= cell.handle < @size()
    and 0 <= cell.valve < @size()
    and @valve_of(cell.handle) is none
    and @is_possible(cell)
}

pub fn Sheet.open_cells(self) -> List<Cell> {
  claim every cell: Cell { result.has(cell) == @is_open(cell) }
  claim has_no_repeats(result)

  var cells = List<Cell>()
  for handle in 0..@size() {
    for valve in 0..@size() {
      invariant every cell: Cell {
        cells.has(cell) == (@is_open(cell) and (cell.handle, cell.valve) < (handle, valve))
      }

      if @is_open(Cell { handle, valve }) { cells.push(Cell { handle, valve }) }
    }
  }

  cells
}

// The valves that these handles are matched to so far.
pub fn Sheet.valves_of(self, handles: [Handle]) -> List<Valve> {
  handles.filter_map(handle => @valve_of(handle))
}

pub fn Sheet.tick_count(self) -> Size { @rows.count(row => row.ticked is not none) }

pub fn Sheet.is_full(self) -> Bool { @rows.all(row => row.ticked is not none) }

// A new tick takes the place of any other in its row or column.
pub fn Sheet.mark(edit self, cell: Cell, mark: Mark) {
  claim @size() == old @size() and @mark_at(cell) == mark
  claim every other: Cell {
    if @has_row(other) and other != cell {
      was = (old self).mark_at(other)
      is_displaced = mark == :tick and was == :tick and are_rivals(cell, other)
      @mark_at(other) == if is_displaced { :blank } else { was }
    }
  }

  // Undo compares sheets, so one that looks no different has to be no different.
  claim if (old self).mark_at(cell) == mark { self == old self }

  if @mark_at(cell) == mark { return }
  if mark == :tick {
    if @handle_of(cell.valve) is some(rival) { @rows[rival].ticked = none }
  }

  edit row = @rows[cell.handle]
  row.crossed.retain(valve => valve != cell.valve)
  if row.ticked == cell.valve { row.ticked = none }
  if mark == :cross { row.crossed.push(cell.valve) }
  if mark == :tick { row.ticked = cell.valve }
}

// What a click turns a cell into. A cell that another tick rules out never becomes a tick this way,
// or clicking through to rub out its cross would rub out that tick too.
pub fn Sheet.next_mark(self, cell: Cell) -> Mark {
  // With the claims of `mark`, these say that a click changes its own square, and no other.
  claim result != @mark_at(cell)
  claim if result == :tick { not @has_ticked_rival(cell) }

  has_rival = @valve_of(cell.handle) is not none or @handle_of(cell.valve) is not none
  match @mark_at(cell) {
    :blank => :cross
    :cross => if has_rival { :blank } else { :tick }
    :tick => :blank
  }
}

// Nothing on the sheet goes against this wiring.
pub spec fn Sheet.allows(self, wiring: [Valve]) -> Bool {
  is_wiring(wiring, @size())
    and every handle in 0..@size() { @is_possible(Cell { handle, valve: wiring[handle] }) }
}

// This sheet rules out all that the other does.
pub spec fn Sheet.is_as_far_as(self, other: Sheet) -> Bool {
  @size() == other.size() and every cell: Cell {
    if @has_row(cell) and @is_possible(cell) { other.is_possible(cell) }
  }
}
