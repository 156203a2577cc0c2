import ./helpers/reading { blanks, handle_called, items_in, note_called, valve_called, way_called }
import ./helpers/scribbles { Scribbles }
import ./helpers/slow_model { explains_slowly }
import ./hint { hint_for }
import ./level { Level }
import ./puzzle { ring_puzzle }
import ./setter { set_puzzle }
import ./sheet { cell }
import ./work { Work }

// Follows the hints from this sheet to the end.
fn reasons(sheet: Sheet) -> List<Text> {
  var work = Work(4), said = List<Text>()
  work.sheet = sheet
  while hint_for(ring_puzzle(), work) is some(hint) {
    said.push(advise(hint, ring_puzzle(), work).reason)
    hint.apply(edit work)
  }

  said
}

// A and B closed valves 2 and 3, and B and C closed 1 and 3.
test "the hints tell the whole story of a puzzle" {
  expect reasons(Sheet(4)) == [
    "Try it with valve 2 closed.",
    "Only 2 + 3 can explain note 1. A and B can only be 2 or 3. No handle outside the note can be 2 or 3.",
    "Try it with valve 1 closed.",
    "With your grid as it is, only 1 + 3 can explain note 2. B can only be 3. C can only be 1. No handle outside the note can be 1 or 3.",
    "Every other valve is ruled out for A, so it works valve 2.",
    "Every other valve is ruled out for B, so it works valve 3.",
    "Every other valve is ruled out for C, so it works valve 1.",
    "Nobody ever touched D, but valve 4 is the only one left for it.",
  ]
}

test "mistakes are named, and so is a valve's last handle" {
  var sheet = Sheet(4)
  sheet.mark(cell(0, 3), :tick)
  for handle in 1..4 { sheet.mark(cell(handle, 0), :cross) }
  sheet.mark(cell(0, 0), :cross)
  expect reasons(sheet)[..3] == [
    "Handle A doesn't work valve 4.",
    "Nothing rules out valve 1 for handle C.",
    "Every other handle is ruled out for valve 1, so it's C's.",
  ]
}

// The rest of this file reads each hint as a player would, and compares it with the grid and the
// map.

fn numbers_below(limit: Int) -> List<Int> { List.filled_by(limit, number => number) }

// The square has no cross, and no other square in its row or column has a tick.
fn looks_possible(sheet: Sheet, handle: Handle, valve: Valve) -> Bool {
  sheet.mark_at(cell(handle, valve)) != :cross and every other in 0..sheet.size() {
    (other == valve or sheet.mark_at(cell(handle, other)) != :tick)
      and (other == handle or sheet.mark_at(cell(other, valve)) != :tick)
  }
}

// Every way to give the note's handles a valve each, that the sheet and the map both allow.
fn stories(puzzle: Puzzle, at: Int, sheet: Sheet) -> List<List<Valve>> {
  note = puzzle.notes[at]
  var starts: List<List<Valve>> = [[]]
  for handle in note.handles {
    valves = numbers_below(puzzle.size()).filter(valve => looks_possible(sheet, handle, valve))
    starts = starts.flat_map(
      start => valves.filter(valve => not start.has(valve)).map(valve => start + [valve])
    )
  }

  starts.filter(closed => explains_slowly(note, puzzle.network, closed))
}

// Each sentence has to be true, and together they have to account for just the squares that get
// crossed.
fn check_rule_out(advice: Advice, puzzle: Puzzle, work: Work) {
  sheet = work.sheet
  sentences = advice.reason[..advice.reason.size - 1].split_text(". ").map(words => "{words}.")
  whatever_the_grid = blanks(sentences[0], "Only _ can explain note _.")
  some([ways, number]) = (if whatever_the_grid is none {
    blanks(sentences[0], "With your grid as it is, only _ can explain note _.")
  } else {
    whatever_the_grid
  }) else panic("can't read {sentences[0]}")

  expect advice.nudge == "Note {number} rules out something that's still open in your grid."
  at = note_called(number)
  expect work.ways_left(puzzle, at) == 0
  handles = puzzle.notes[at].handles
  possible =
    stories(puzzle, at, if whatever_the_grid is none { sheet } else { Sheet(sheet.size()) })
  expect possible.has(handles.map(handle => puzzle.wiring[handle]))

  said_ways = items_in(ways).map(way_called)
  expect said_ways.all(way => said_ways.count(other => other == way) == 1)
  expect Set.of(said_ways) == Set.of(possible.map(story => story.sorted()))

  var ruled_out = Set<Cell>()
  for sentence in sentences[1..] {
    if blanks(sentence, "No handle outside the note can be _.") is some([taken]) {
      for valve in items_in(taken).map(valve_called) {
        expect possible.all(story => story.has(valve))
        for handle in 0..puzzle.size() {
          if not handles.has(handle) { ruled_out.add(cell(handle, valve)) }
        }
      }

      continue
    }

    some([letters, numbers]) =
      blanks(sentence, "_ can only be _.") else panic("can't read {sentence}")
    valves = items_in(numbers).map(valve_called)
    for handle in items_in(letters).map(handle_called) {
      place = handles.find(handle) else panic("{sentence} names a handle outside the note")
      expect Set.of(valves) == Set.of(possible.map(story => story[place]))
      for valve in 0..puzzle.size() {
        if not valves.has(valve) { ruled_out.add(cell(handle, valve)) }
      }
    }
  }

  var after = copy work
  advice.hint.apply(edit after)
  for handle in 0..puzzle.size() {
    for valve in 0..puzzle.size() {
      square = cell(handle, valve)
      is_news = ruled_out.has(square) and looks_possible(sheet, handle, valve)
      expect after.sheet.mark_at(square) == if is_news { :cross } else { sheet.mark_at(square) }
    }
  }
}

// The way is the first that's missing, and the valve is its lowest new one, or else its lowest.
fn check_missing_way(advice: Advice, named: Valve, puzzle: Puzzle, work: Work) {
  some([number]) = blanks(advice.nudge, "Note _ has a way that you haven't found.")
    else panic("can't read {advice.nudge}")

  at = note_called(number)
  ways = stories(puzzle, at, Sheet(puzzle.size())).map(story => story.sorted())
  missing = ways.filter(way => not work.has_found(at, way)).min() else panic("none is missing")
  expect advice.hint == :missing_way(at, missing)

  seen = ways.filter(way => work.has_found(at, way)).flat_map(way => way)
  expect named == missing.min_by(valve => (seen.has(valve), valve))
}

// The square that the sentence names, if it has this pattern.
fn square_in(sentence: Str, pattern: Str, handle_first: Bool = true) -> Cell? {
  [first, second] = try blanks(sentence, pattern) else panic("the pattern has two blanks")
  if handle_first { return cell(handle_called(first), valve_called(second)) }
  cell(handle_called(second), valve_called(first))
}

fn check_words(advice: Advice, puzzle: Puzzle, work: Work) {
  (reason, sheet) = (advice.reason, work.sheet)
  all = numbers_below(puzzle.size())
  untouched = square_in(reason, "Nobody ever touched _, but valve _ is the only one left for it.")
  touched = square_in(reason, "Every other valve is ruled out for _, so it works valve _.")

  if blanks(reason, "Nothing rules out _ for note _.") is some([name, number]) {
    (at, way) = (note_called(number), way_called(name))
    expect advice.nudge == "One of your marks is wrong."
    expect advice.hint == :wrong_strike(at, way) and work.is_struck(at, way)
    expect Set.of(way) == Set.of(puzzle.notes[at].handles.map(handle => puzzle.wiring[handle]))
  } else if blanks(reason, "Try it with valve _ closed.") is some([number]) {
    check_missing_way(advice, valve_called(number), puzzle, work)
  } else if square_in(reason, "Handle _ doesn't work valve _.") is some(square) {
    expect advice.nudge == "One of your marks is wrong."
    expect advice.hint == :mistake(square, :tick) and puzzle.wiring[square.handle] != square.valve
  } else if square_in(reason, "Nothing rules out valve _ for handle _.", handle_first: false)
      is some(square) {
    expect advice.nudge == "One of your marks is wrong."
    expect advice.hint == :mistake(square, :cross) and puzzle.wiring[square.handle] == square.valve
  } else if (if untouched is none { touched } else { untouched }) is some(square) {
    expect advice.nudge == "One handle has only one valve left."
    expect advice.hint.cells() == [square] and puzzle.wiring[square.handle] == square.valve
    expect all.filter(valve => looks_possible(sheet, square.handle, valve)) == [square.valve]
    expect (untouched is none) == puzzle.notes.any(note => note.handles.has(square.handle))
  } else if square_in(
    reason,
    "Every other handle is ruled out for valve _, so it's _'s.",
    handle_first: false,
  ) is some(square) {
    expect advice.nudge == "One valve has only one handle left."
    expect advice.hint.cells() == [square] and puzzle.wiring[square.handle] == square.valve
    expect all.filter(handle => looks_possible(sheet, handle, square.valve)) == [square.handle]
  } else {
    check_rule_out(advice, puzzle, work)
  }
}

// Follows the hints to the end, and returns how many were about a note that has three handles.
fn check_hints(puzzle: Puzzle, take work: Work) -> Int {
  var about_three = 0
  while hint_for(puzzle, work) is some(hint) {
    check_words(advise(hint, puzzle, work), puzzle, work)
    if hint is :step(:rule_out(at, _)) and puzzle.notes[at].handles.size == 3 { about_three += 1 }
    hint.apply(edit work)
  }

  about_three
}

test "every word of every hint is true, in puzzles of each size" {
  set_time_limit(2m)
  level = each(Level.hamlet, Level.village, Level.town, Level.city)
  about_three =
    numbers_below(25).sum(at => check_hints(set_puzzle(level, at + 1), Work(level.valves)))
  expect (about_three >= 25) == (level.valves >= 8)
}

test "every word of every hint is true, whatever the player has marked, found or struck" (
  level: Level,
  number: u16,
  scribbles: Scribbles,
) {
  set_time_limit(2m)
  puzzle = set_puzzle(level, Int(number) + 1)
  _ = check_hints(puzzle, scribbles.on(puzzle))
}
