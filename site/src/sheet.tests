pub fn cell(handle: Handle, valve: Valve) -> Cell { Cell { handle, valve } }

expect is_wiring([2, 0, 1], 3)
expect not is_wiring([2, 0, 0], 3) and not is_wiring([3, 0, 1], 3) and not is_wiring([1, 0], 3)

test "a tick rules out its row and column, until it's rubbed out" {
  var sheet = Sheet(3)
  sheet.mark(cell(0, 1), :tick)
  expect sheet.is_possible(cell(0, 1)) and sheet.is_possible(cell(1, 0))
  expect not sheet.is_possible(cell(0, 2)) and not sheet.is_possible(cell(2, 1))

  sheet.mark(cell(0, 1), :blank)
  expect sheet == Sheet(3)
}

test "a new tick replaces the ones in its row and column, and leaves the crosses" {
  var sheet = Sheet(3)
  sheet.mark(cell(0, 2), :cross)
  sheet.mark(cell(0, 0), :tick)
  sheet.mark(cell(1, 1), :tick)
  sheet.mark(cell(0, 1), :tick)
  expect sheet.valves_of([0, 1, 2]) == [1] and sheet.handle_of(1) == 0
  expect sheet.mark_at(cell(0, 2)) == :cross
}

type Index = Int where 0 <= it < 3

test "clicking a cell never changes another" (clicks: List<(Index, Index)>) {
  var sheet = Sheet(3)
  for (handle, valve) in clicks {
    before = copy sheet
    clicked = cell(handle, valve)
    sheet.mark(clicked, sheet.next_mark(clicked))
    for i in 0..9 {
      other = cell(i / 3, i % 3)
      expect (sheet.mark_at(other) != before.mark_at(other)) == (other == clicked)
    }
  }
}

test "a saved sheet that gives a valve two handles isn't read" {
  expect json.try_decode<Sheet>(`{"rows":[{"ticked":1},{"ticked":0}]}`) is not none
  expect json.try_decode<Sheet>(`{"rows":[{"ticked":1},{"ticked":1}]}`) is none
}

test "a saved sheet that has a cross under a tick isn't read" {
  expect json.try_decode<Sheet>(`{"rows":[{"ticked":1,"crossed":[0]},{}]}`) is not none
  expect json.try_decode<Sheet>(`{"rows":[{"ticked":1,"crossed":[0,1]},{}]}`) is none
}
