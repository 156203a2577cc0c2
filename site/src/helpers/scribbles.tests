// Generated marks and strikes, which are wrapped round to fit a puzzle of any size.
import ../puzzle { Puzzle }
import ../sheet { Mark, cell }
import ../work { Work }

pub type Index = Int where 0 <= it < 10

// Each is a handle, a valve and the mark in their square.
pub type GridMarks = List<(Index, Index, Mark)>

pub fn work_with(marks: GridMarks, puzzle: Puzzle) -> Work {
  var work = Work(puzzle.size())
  for (handle, valve, mark) in marks {
    work.sheet.mark(cell(handle % puzzle.size(), valve % puzzle.size()), mark)
  }

  work
}

// Each of `ways` has been found. It's a note, one of its ways, and whether that's struck.
pub data Scribbles { marks: GridMarks, ways: List<(Index, Index, Bool)> }

pub fn Scribbles.on(self, puzzle: Puzzle) -> Work {
  var work = work_with(@marks, puzzle)
  for (note_index, way_index, is_struck) in @ways {
    at = note_index % puzzle.notes.size
    way = puzzle.ways(at)[way_index % puzzle.ways(at).size]
    work.jot_down(at, way)
    work.set_struck(at, way, is_struck)
  }

  work
}
