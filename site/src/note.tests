import ./network { ring }

test "a note is explained by closing what it takes to dry its houses, and no more" {
  note = Note { handles: [0, 1], dry: [4], wet: [1] }
  expect note.is_explained_by(ring(), [1, 2]) and note.is_explained_by(ring(), [3, 1])
  expect not note.is_explained_by(ring(), [0, 2])     // House 1 is dry too.
  expect not note.is_explained_by(ring(), [2, 3])     // House 4 still has water.
  expect not note.is_explained_by(ring(), [1, 2, 3])  // The note closed only two handles.
  expect note.explanations(ring()) == [[1, 2], [1, 3], [2, 1], [3, 1]]
}

expect arrangements(3, 2) == [[0, 1], [0, 2], [1, 0], [1, 2], [2, 0], [2, 1]]
expect arrangements(10, 3).size == 720
