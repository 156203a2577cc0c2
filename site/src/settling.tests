// Settling a note, which is what "That's what happened" does.
import test_tabs { BoundingBox, BrowserTab, css, open_tab }
import ./helpers/hamlet { hamlet_answer, open_hamlet, save_unheard, solved_save }
import ./helpers/page {
  close_valves, closed_valves, find_ways, picked_note, rows, settle_button, square, strike, struck,
  tick, ways,
}
import ./helpers/scribbles { GridMarks, Index, work_with }
import ./level { Level }
import ./setter { set_puzzle }
import ./sheet { cell }

with test_tabs

fn crosses(tab: BrowserTab) -> Int { tab.count(css(".square.crossed")) }

// Note 4 of City No. 4711 closed A, D and F.
test "settling a note strikes its other ways and crosses off, and one Undo takes it all back" {
  set_time_limit(2m)
  tab = open_tab("/?size=city&no=4711")
  find_ways(tab, 4, ["3 + 4 + 7", "3 + 4 + 9", "3 + 4 + 10"])
  crossed =
    List<Text>.filled_by(10, row => if row is 0 | 3 | 5 { "✕✕__✕✕✕✕✕_" } else { "__✕✕_____✕" })
  others: List<Text> = ["3 + 4 + 7", "3 + 4 + 9"]

  tab.click(settle_button)
  expect struck(tab, 4) == others and rows(tab) == crossed and crosses(tab) == 42
  expect closed_valves(tab) == ["3", "4", "10"] and picked_note(tab) == "Note 4"
  expect not tab.is_visible(settle_button) and tab.is_focused("Open all")

  tab.click("Undo")
  expect crosses(tab) == 0 and struck(tab, 4).is_empty() and tab.is_visible(settle_button)
  expect tab.is_disabled("Undo")
  tab.click("Redo")
  expect struck(tab, 4) == others and rows(tab) == crossed and not tab.is_visible(settle_button)
}

test "a note can be settled wrongly, and settling it again puts the way back but leaves the crosses" {
  tab = open_hamlet(note_2: ["1 + 3", "1 + 4"])
  tab.click(settle_button)
  expect struck(tab, 2) == ["1 + 3"] and rows(tab) == ["_✕✕_", "_✕✕_", "✕__✕", "✕__✕"]
  tab.click("Hint")
  expect tab.is_visible("One of your marks is wrong.")
  tab.click("Tell me more")
  tab.click("Close 1 + 3 for note 2")
  expect tab.is_visible("Nothing rules out 1 + 3 for note 2.")

  tab.click(settle_button)
  expect tab.is_visible("Stuck? Ask the foreman.") and struck(tab, 2) == ["1 + 4"]
  expect rows(tab) == ["_✕✕✕", "_✕✕✕", "✕_✕✕", "✕_✕✕"]
}

// Note 1 of City No. 4711 closed B, D and J.
test "settling a note crosses only open squares, keeps a match, and is saved" {
  set_time_limit(2m)
  tab = open_tab("/?size=city&no=4711")
  find_ways(tab, 1, ["1 + 4 + 10", "1 + 4 + 7"])
  tick(tab, "D4")
  tab.click(settle_button)
  marked = List<Text>.filled_by(10, row => match row {
    3 => "···✓······"
    1 | 8 => "_✕✕·✕✕_✕✕✕"
    else => "✕__·__✕___"
  })

  expect rows(tab) == marked and crosses(tab) == 28
  tab.reload()
  expect rows(tab) == marked and struck(tab, 1) == ["1 + 4 + 10"]
}

test "a note with one way is settled with no strike, and only while it's picked and explained" {
  tab = open_tab("/")
  close_valves(tab, [1])
  expect not tab.is_visible(settle_button)
  close_valves(tab, [4])
  tab.press_in(settle_button, each("enter", "space"))
  expect struck(tab, 1).is_empty() and rows(tab) == ["✕__✕", "_✕✕_", "✕__✕", "_✕✕_"]
  expect tab.is_focused("Open all") and closed_valves(tab) == ["1", "4"]

  tab.click("Undo")
  for toggled in [[4, 3], [3, 4]] {
    close_valves(tab, toggled)
    expect tab.is_visible(settle_button) == (closed_valves(tab) == ["1", "4"])
  }

  tab.click("Note 1")
  close_valves(tab, [1, 4])
  expect closed_valves(tab) == ["1", "4"] and not tab.is_visible(settle_button)
}

test "settling a note isn't counted as a hint, or offered on a solved puzzle" {
  tab = open_hamlet(note_2: ["1 + 4", "1 + 3"])
  tab.click(settle_button)
  tick(tab, hamlet_answer)
  expect tab.has_text(css(".ending"), "You took no hints.") and struck(tab, 2) == ["1 + 4"]
  tab.click("Close 1 + 4 for note 2")
  expect closed_valves(tab) == ["1", "4"] and not tab.is_visible(settle_button)
}

test "settling isn't offered while the note has a question mark, whichever way is missing" {
  tab = open_tab("/")
  (first, second) = each(("1 + 3", "1 + 4"), ("1 + 4", "1 + 3"))
  find_ways(tab, 2, [first])
  expect ways(tab, 2) == [first, "?"] and not tab.is_visible(settle_button)
  find_ways(tab, 2, [second])
  expect tab.is_visible(settle_button)
}

test "settling is offered when there's only a strike to make, or only the closed way to put back" {
  tab = open_hamlet(note_2: ["1 + 4", "1 + 3"])
  tab.click(settle_button)
  crossed = rows(tab)
  strike(tab, 2, each("1 + 3", "1 + 4"))
  tab.click(settle_button)
  expect struck(tab, 2) == ["1 + 4"] and rows(tab) == crossed
}

test "settling a note leaves another note's ways alone, even one with the same valves" {
  tab = open_hamlet(note_2: ["1 + 4", "1 + 3"])
  find_ways(tab, 1, ["1 + 4"])
  if each(false, true) { strike(tab, 1, "1 + 4") }
  before = struck(tab, 1)
  tab.click("Close {each("1 + 3", "1 + 4")} for note 2")
  tab.click(settle_button)
  expect ways(tab, 1) == ["1 + 4"] and struck(tab, 1) == before and struck(tab, 2).size == 1
}

// "Cross off" would leave this hint up, since it makes only some of its crosses.
test "settling a note dismisses any hint" {
  tab = open_hamlet(note_1: ["1 + 4"])
  for target in [square("B4"), "Hint", "Tell me more", settle_button] { tab.click(target) }
  expect tab.is_visible("Stuck? Ask the foreman.") and rows(tab)[3] == "_✕✕_"
}

test "if a Redo takes the settling button away, the keyboard stays under the map" {
  tab = open_hamlet(note_2: ["1 + 4", "1 + 3"])
  for target in [settle_button, "Undo"] { tab.click(target) }
  tab.press_in(settle_button, "ctrl+shift+z")
  tab.press("tab")
  expect not tab.is_visible(settle_button) and tab.is_focused("Open all")
}

test "a tab that hasn't heard of another's win, or that the ways have gone, settles nothing" {
  tab = open_hamlet(note_2: ["1 + 4", "1 + 3"])
  solved = solved_save(note_2: ["1 + 3", "1 + 4"])
  one_way = `{"sheet":{"rows":[{},{},{},{}]},"findings":[{"note":1,"valves":[0,2]}]}`
  save_unheard(tab, each(solved, one_way))
  tab.click(settle_button)
  expect crosses(tab) == 0 and struck(tab, 2).is_empty() and tab.is_disabled("Undo")
}

fn map_layout(tab: BrowserTab) -> List<BoundingBox> {
  [css(".map"), css(".strip"), css("#open-all")].map(target => tab.bounding_box(target))
}

// The strip under the map is measured too, since a change in the page's height can scroll it.
test "the settling button is beside Open all, and the map stays put as it comes and goes" {
  set_time_limit(2m)
  is_city = each(false, true)
  tab = open_tab(if is_city { "/?size=city&no=4711" } else { "/" })
  (width, height) = each((390, 844), (320, 568), (844, 390), (1100, 640), (1366, 650))
  tab.resize(width, height)
  if is_city { find_ways(tab, 1, ["1 + 4 + 7", "1 + 10"]) } else { close_valves(tab, [1]) }
  tab.hover("Open all")
  layout = map_layout(tab)

  close_valves(tab, [4])
  (offer, open_all) = (tab.bounding_box(settle_button), tab.bounding_box("Open all"))
  expect 0.0 <= offer.x and offer.x + offer.width <= open_all.x and offer.y == open_all.y
  expect open_all.x + open_all.width <= F64(width) and map_layout(tab) == layout

  tab.click(settle_button)
  expect not tab.is_visible(settle_button) and map_layout(tab) == layout
}

// The model follows README.md's rule, a way and a square at a time.
test "settling strikes the other ways and crosses off by this one, at every size" (
  level: Level,
  number: Index,
  marks: GridMarks,
  strikes: u8,
  missing: Index,
  chosen: Index,
) {
  set_time_limit(2m)
  puzzle = set_puzzle(level, number + 1)
  var work = work_with(marks, puzzle)
  for at in 0..puzzle.notes.size {
    for i, way in puzzle.ways(at) {
      if i != missing { work.jot_down(at, way) }
      work.set_struck(at, way, ((strikes >> i) & 1) == 1)
    }
  }

  for at, note in puzzle.notes {
    all_ways = puzzle.ways(at)
    closed = all_ways[chosen % all_ways.size]
    var expected = copy work
    if missing >= all_ways.size and not puzzle.is_solved_by(work.sheet) {
      for way in all_ways { expected.set_struck(at, way, way != closed) }
      for handle in 0..level.valves {
        for valve in 0..level.valves {
          square = cell(handle, valve)
          if work.sheet.mark_at(square) != :blank or not work.sheet.is_possible(square) { continue }
          is_wrong = if note.handles.has(handle) {
            not closed.has(valve)
          } else {
            closed.has(valve)
          }

          if is_wrong { expected.sheet.mark(square, :cross) }
        }
      }
    }

    var after = copy work
    settle(puzzle, edit after, at, closed)
    expect after == expected and can_settle(puzzle, work, at, closed) == (after != work)
    expect not can_settle(puzzle, after, at, closed)
      and not can_settle(puzzle, work, at, closed[1..])

    // This is what Undo does.
    after.set_marks(work.marks())
    expect after == work
  }
}
