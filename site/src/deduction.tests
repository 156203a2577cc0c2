import ./sheet { cell }

// Handles 0 and 1 work valves 1 and 2, or 1 and 3, in either order.
const pair = Clue { handles: [0, 1], choices: [[1, 2], [2, 1], [1, 3], [3, 1]] }

test "a clue rules out other valves for its handles, and other handles for a valve that it needs" {
  expect next_step([pair], Sheet(4))
    == :rule_out(0, [cell(0, 0), cell(1, 0), cell(2, 1), cell(3, 1)])
}

test "a choice that the sheet rules out no longer counts" {
  var sheet = Sheet(4)
  sheet.mark(cell(0, 3), :tick)
  expect pair.open_choices(sheet) == [[3, 1]]
}

test "the last cell of a row or a column is ticked" {
  var by_row = Sheet(3), by_column = Sheet(3)
  for i in 0..2 {
    by_row.mark(cell(1, i), :cross)
    by_column.mark(cell(i, 1), :cross)
  }

  expect next_step([], by_row) == :last_valve(cell(1, 2))
  expect next_step([], by_column) == :last_handle(cell(2, 1))
}

test "deduction stops where it would have to guess" {
  var sheet = Sheet(4)
  deduce([pair], edit sheet)
  expect sheet.tick_count() == 0
}

test "a handle that's in no clue is found by elimination" {
  var sheet = Sheet(4)
  deduce([pair, Clue { handles: [1, 2], choices: [[0, 2], [2, 0]] }], edit sheet)
  expect sheet.valves_of([0, 1, 2, 3]) == [1, 2, 0, 3]
}
