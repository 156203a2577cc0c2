// Which puzzles a player has opened and solved, and which one comes next.
import json { Json }
import ./level { Level }

pub type Number = Int where 1 <= it <= 999_999

pub data PuzzleId { level: Level = :hamlet, number: Number = 1 }
pub PuzzleId is Json

pub fn PuzzleId.parse(level: Str, number: Str) -> PuzzleId? {
  PuzzleId { level: try Level.from_name(level), number: try Number.of(try number.to_int()) }
}

pub fn PuzzleId.address(self) -> Href { "?size={@level.name}&no={@number}" }

// The size and the number that `address` writes are read back as the same puzzle.
pub proof fn links_read_back(id: PuzzleId) {
  claim PuzzleId.parse(id.level.name, "{id.number}") == id
}

pub fn PuzzleId.plus(self, steps: Int) -> PuzzleId? {
  PuzzleId { ..self, number: try Number.of(@number + steps) }
}

pub data Progress {
  last_opened: PuzzleId = PuzzleId {},
  solved: List<PuzzleId> = [],
  left_at: List<PuzzleId> = [],  // The puzzle that was opened last in each of the other sizes.
}

pub Progress is Json

fn Progress.last_opened_in(self, level: Level) -> PuzzleId? {
  if @last_opened.level == level { return @last_opened }
  @left_at.first_where(id => id.level == level)
}

pub fn Progress.record_opened(edit self, id: PuzzleId) {
  claim @last_opened == id and @solved == old @solved

  // No other size loses its place.
  claim every level: Level {
    @last_opened_in(level) == if level == id.level { some(id) } else { old @last_opened_in(level) }
  }

  other_levels = Level.all.filter(level => level != id.level)
  @left_at = other_levels.filter_map(level => @last_opened_in(level))
  @last_opened = id
}

pub fn Progress.record_solved(edit self, id: PuzzleId) {
  claim every other: PuzzleId {
    @solved.has(other) == (old @solved.has(other) or other == id)
  }

  // A puzzle is counted once, however often it's solved or opened again.
  claim @solved.size == old @solved.size + if old @solved.has(id) { 0 } else { 1 }

  // No size loses its place.
  claim identical(self, Progress { ..old self, solved: @solved })

  if not @solved.has(id) { @solved.push(id) }
}

pub fn Progress.solved_count(self, level: Level) -> Size { @solved.count(id => id.level == level) }

// The first puzzle from `start` on that hasn't been solved, or the last if they all have.
fn Progress.first_unsolved(self, start: PuzzleId) -> PuzzleId {
  claim result.level == start.level and result.number >= start.number
  claim not @solved.has(result) or result.number == 999_999
  claim every number in start.number..result.number { @solved.has(PuzzleId { ..start, number }) }

  var id = start
  while @solved.has(id) and id.plus(1) is some(next) { id = next }
  id
}

// Where the link to another size leads.
pub fn Progress.place_in(self, level: Level) -> PuzzleId {
  claim result
    == if @last_opened_in(level) is some(id) and not @solved.has(id) {
      id
    } else {
      @first_unsolved(PuzzleId { level })
    }

  // It never leads to the wrong size, or to a solved puzzle while that size has any other.
  claim result.level == level
  claim every number: Number {
    if not @solved.has(PuzzleId { level, number }) { not @solved.has(result) }
  }

  if @last_opened_in(level) is some(id) and not @solved.has(id) { return id }
  @first_unsolved(PuzzleId { level })
}

// Where "Next puzzle" leads. No. 1 comes after the last number.
pub fn Progress.next_after(self, id: PuzzleId) -> PuzzleId {
  claim result.level == id.level

  // While any other is unsolved, it's one of those, and no other comes sooner.
  claim every number: Number {
    if number != id.number and not @solved.has(PuzzleId { ..id, number }) {
      result != id
        and not @solved.has(result)
        and steps_on(id.number, result.number) <= steps_on(id.number, number)
    }
  }

  if id.plus(1) is some(following) {
    later = @first_unsolved(following)
    if not @solved.has(later) { return later }
  }

  @first_unsolved(PuzzleId { level: id.level })
}

spec fn steps_on(from: Number, to: Number) -> Int {
  if to > from { to - from } else { to - from + 999_999 }
}
