import ./hint { hint_for }
import ./puzzle { ring_puzzle }
import ./sheet { cell }

// Follows the hints from this sheet to the end.
fn reasons(take sheet: Sheet) -> List<Text> {
  var said = List<Text>()
  while hint_for(ring_puzzle(), sheet) is some(hint) {
    said.push(advise(hint, ring_puzzle(), sheet).reason)
    hint.apply(edit sheet)
  }

  said
}

// A and B closed valves 2 and 3, and B and C closed 1 and 3.
test "the hints tell the whole story of a puzzle" {
  expect reasons(Sheet(4)) == [
    "Only 2 + 3 can explain note 1. A and B can only be 2 or 3. No handle outside the note can be 2 or 3.",
    "With your grid as it is, only 1 + 3 can explain note 2. B can only be 3. C can only be 1. No handle outside the note can be 1 or 3.",
    "Every other valve is ruled out for A, so it works valve 2.",
    "Every other valve is ruled out for B, so it works valve 3.",
    "Every other valve is ruled out for C, so it works valve 1.",
    "Nobody ever touched D, but valve 4 is the only one left for it.",
  ]
}

test "mistakes are named, and so is a valve's last handle" {
  var sheet = Sheet(4)
  sheet.mark(cell(0, 3), :tick)
  for handle in 1..4 { sheet.mark(cell(handle, 0), :cross) }
  sheet.mark(cell(0, 0), :cross)
  expect reasons(sheet)[..3] == [
    "Handle A doesn't work valve 4.",
    "Nothing rules out valve 1 for handle C.",
    "Every other handle is ruled out for valve 1, so it's C's.",
  ]
}
