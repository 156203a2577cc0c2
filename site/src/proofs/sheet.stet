part of sheet

pub proof fn has_a_handle(wiring: [Valve], size: Size, valve: Valve) {
  require is_wiring(wiring, size) and 0 <= valve < size
  claim wiring.has(valve)
}

pub proof fn starts_open(blank: Sheet) {
  require every cell: Cell {
    if blank.has_row(cell) { blank.mark_at(cell) == :blank }
  }

  claim every cell: Cell {
    if blank.has_row(cell) { blank.is_possible(cell) }
  }
}

pub proof fn allows_only_one(full: Sheet, a: [Valve], b: [Valve]) {
  require full.is_full() and full.allows(a) and full.allows(b)
  claim a == b
}

// The proofs that the deduction and the hints come to an end both use the rest of this file.

spec fn all_cells(handles: Size, valves: Size) -> [Cell] {
  claim every cell: Cell {
    result.has(cell) == (0 <= cell.handle < handles and 0 <= cell.valve < valves)
  }

  if handles == 0 {
    []
  } else {
    all_cells(handles - 1, valves) + row_cells(handles - 1, valves)
  }
}

spec fn row_cells(handle: Handle, valves: Size) -> [Cell] {
  claim every cell: Cell {
    result.has(cell) == (cell.handle == handle and 0 <= cell.valve < valves)
  }

  if valves == 0 {
    []
  } else {
    row_cells(handle, valves - 1) + [Cell { handle, valve: valves - 1 }]
  }
}

// Proofs count what's left to do over these.
pub spec fn Sheet.cells(self) -> [Cell] { all_cells(@size(), @size()) }

pub proof fn sum_falls(
  cells: [Cell],
  after: fn(Cell) -> Int,
  before: fn(Cell) -> Int,
  changed: Cell,
) {
  require every cell in cells { after(cell) <= before(cell) }
  require cells.has(changed) and after(changed) < before(changed)
  claim cells.sum(after) < cells.sum(before)
}
