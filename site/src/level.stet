// The sizes of puzzle.

// A district is a part of the network that has no valve inside it. So a network has one loop if it
// has as many valves as districts, and another for each valve more.
pub table Level | title: Str | valves: Size | districts: Size | houses: Size | columns: Size
    | rows: Size {
  hamlet  | "Hamlet"  | 4  | 4 | 4 | 3 | 3
  village | "Village" | 6  | 6 | 6 | 4 | 3
  town    | "Town"    | 8  | 7 | 7 | 4 | 3
  city    | "City"    | 10 | 8 | 9 | 5 | 3
}

// What a note may be like. Its ways are the sets of valves that would explain it. A note with one
// way gives a lot away, and one with many is a chore.
pub data NoteStyle { most_handles: Size, fewest_ways: Size, most_ways: Size }

pub table note_style(level: Level) -> NoteStyle {
  :hamlet  => NoteStyle { most_handles: 2, fewest_ways: 1, most_ways: 2 }
  :village => NoteStyle { most_handles: 2, fewest_ways: 1, most_ways: 3 }
  :town    => NoteStyle { most_handles: 3, fewest_ways: 2, most_ways: 4 }
  :city    => NoteStyle { most_handles: 3, fewest_ways: 2, most_ways: 5 }
}
