import codec
import sha256 { sha256 }
import ./helpers/slow_model { answers }
import ./network { ring }
import ./survey { city_with_twins }

test "trying every wiring finds just one answer" {
  set_time_limit(2m)
  puzzle = set_puzzle(each(Level.hamlet, Level.village, Level.town, Level.city), each(1..=3))
  expect answers(puzzle.network, puzzle.notes, []) == [puzzle.wiring]
}

test "a puzzle's notes suit its level" {
  set_time_limit(2m)
  level = each(Level.hamlet, Level.village, Level.town, Level.city)
  puzzle = set_puzzle(level, each(1..=25))
  style = note_style(level)
  closures = survey(puzzle.network, style.most_handles)
  expect puzzle.size() == level.valves and not has_twin_valves(puzzle.network, closures)

  for at, note in puzzle.notes {
    expect puzzle.ways(at) == ways_to_explain(note, closures)
    expect note.handles.size <= style.most_handles and not note.dry.is_empty()
    expect style.fewest_ways <= puzzle.ways(at).size <= style.most_ways
    expect (note.dry + note.wet).all(house => puzzle.network.houses.has(house))
  }
}

// `Puzzle.checked` would refuse it too, but only after notes had been drawn.
fn is_rejected_at_once(level: Level, network: Network) -> Bool {
  var rng = random.new(1), unused = random.new(1)
  try_puzzle(level, network, edit rng) is none
    and rng.below(1_000_000_000) == unused.below(1_000_000_000)
}

test "a network with twin valves is rejected before any note is drawn" {
  houseless = each(1, 3, 4)
  twinned = Network { ..ring(), houses: ring().houses.filter(house => house != houseless) }
  expect is_rejected_at_once(:hamlet, twinned)
}

test "a city that's laid with twin valves is rejected before any note is drawn" {
  expect is_rejected_at_once(:city, city_with_twins())
}

test "the ring makes a puzzle while it has all its houses" {
  var rng = random.new(1)
  expect try_puzzle(:hamlet, ring(), edit rng)?.network == ring()
}

// All that a puzzle is, in a form that doesn't change when its types do.
pub fn written_out(puzzle: Puzzle) -> Text {
  network = puzzle.network
  pipes = network.pipes.sorted_by(pipe => (pipe.from, pipe.to)).map(pipe => {
    "{pipe.from}-{pipe.to}" + if pipe.valve is some(valve) { "v{valve}" } else { "" }
  })

  var lines: List<Text> = [
    "reservoir {network.reservoir}, houses {spaced(network.houses)}",
    "pipes {pipes.join(" ")}",
    "wiring {spaced(puzzle.wiring)}, untouched {puzzle.untouched}",
  ]

  for note in puzzle.notes {
    lines.push("closed {spaced(note.handles)}, dry {spaced(note.dry)}, wet {spaced(note.wet)}")
  }

  lines.join("\n")
}

fn spaced(numbers: [Int]) -> Text {
  if numbers.is_empty() { "none" } else { numbers.map(number => "{number}").join(" ") }
}

// A link or a saved sheet holds only a level and a number. If this fails, they've changed meaning.
test "a number still gives the puzzle that it always did" {
  expect written_out(set_puzzle(:hamlet, 1)) == """
    reservoir 6, houses 0 1 5 7
    pipes 0-3 1-2 2-5 3-4 3-6v1 4-5v0 5-8v2 6-7v3 7-8
    wiring 2 0 1 3, untouched 2
    closed 1 3, dry 5 7, wet 0
    closed 0 1, dry 5, wet 0
    """

  expect written_out(set_puzzle(:village, 9)) == """
    reservoir 4, houses 0 1 6 7 9 11
    pipes 0-4v0 1-2 1-5v1 2-3 3-7v2 4-8v3 5-9 6-7 6-10 7-11v4 8-9 9-10v5
    wiring 2 3 1 5 4 0, untouched 5
    closed 1, dry 11, wet 0
    closed 0 3, dry 7 11, wet 1
    closed 0 2, dry 1, wet 6
    closed 2 4, dry 11, wet 0 7
    """

  expect written_out(set_puzzle(:town, 9)) == """
    reservoir 0, houses 1 2 3 4 8 10 11
    pipes 0-1v0 0-4v2 1-2v1 1-5v3 2-3 2-6v4 4-5v5 4-8v6 5-9 6-7 6-10v7 7-11 9-10
    wiring 6 0 7 1 3 2 5 4, untouched 0
    closed 1 5, dry 3 10, wet none
    closed 2 7, dry 11, wet 1 8
    closed 3 7, dry 2 3, wet 4
    closed 2 4 6, dry 10, wet 2 11
    closed 4 5 7, dry 8 11, wet 2
    """

  expect written_out(set_puzzle(:city, 9)) == """
    reservoir 0, houses 1 2 4 6 9 10 12 13 14
    pipes 0-1v0 0-5v3 1-2v1 2-3v2 2-7v4 3-4 3-8v5 4-9 5-10 6-7v6 6-11v7 7-12 8-13 10-11 11-12v8 12-13v9 13-14
    wiring 7 8 1 9 5 4 0 3 2 6, untouched 3
    closed 6 7, dry 12 14, wet none
    closed 4 8, dry 4 9, wet 2 10
    closed 0 1 6, dry 1 12, wet 10
    closed 4 5 6, dry 1 2, wet 14
    closed 2 4 5, dry 2 4, wet 14
    closed 1 7 9, dry 6 10, wet 9
    """
}

pub fn pinned_numbers() -> List<Int> {
  List.filled_by(200, i => i + 1) + List.filled_by(100, i => 999_999 - 9973 * i)
}

pub fn digest_of(texts: [Text]) -> Text { codec.hex(sha256(texts.join("\n\n")))[..16] }

// A change to the setter may alter only a rare puzzle. To see which, compare `written_out` before
// and after it. Don't just write the new digest here, since that breaks people's links.
test "the first 200 numbers, and 100 more up to the last, give the puzzles that they always did" {
  set_time_limit(3m)
  (level, digest) = each(
    (Level.hamlet, "c0d708a970c52e99"),
    (Level.village, "bb13c79272f96e39"),
    (Level.town, "54a0588065be2ab2"),
    (Level.city, "b280b692f77a195a"),
  )

  puzzles = pinned_numbers().map(number => written_out(set_puzzle(level, number)))
  expect digest_of(puzzles) == digest
}
