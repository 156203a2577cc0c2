import test_tabs { BrowserTab, css, open_tab }
import ./helpers/hamlet { hamlet_answer, open_hamlet, save_unheard }
import ./helpers/page {
  closed_valves, cross_off_button, find_ways, picked_note, rows, square, strike, struck, tick,
}
import ./helpers/scribbles { GridMarks, Index, work_with }
import ./level { Level }
import ./setter { set_puzzle }
import ./sheet { Mark, cell }

with test_tabs

// What the note's button reads. It has to be disabled just when it has no count.
fn offer(tab: BrowserTab, note_number: Int) -> Text {
  text = tab.texts(cross_off_button(note_number)).join("")
  expect tab.is_disabled(cross_off_button(note_number)) == (text == "Cross off")
  text
}

// Note 1 of City No. 4711 closed B, D and J.
fn city_grid(in_note: Str, outside: Str) -> List<Text> {
  List.filled_by(10, row => "{if row is 1 | 3 | 8 { in_note } else { outside }}")
}

fn open_city() -> BrowserTab {
  tab = open_tab("/?size=city&no=4711")
  find_ways(tab, 1, ["1 + 4 + 7", "1 + 4 + 10"])
  tab
}

test "once a note's ways are all found, Cross off crosses what they imply, in one step" {
  set_time_limit(2m)
  tab = open_tab("/?size=city&no=4711")
  find_ways(tab, 1, ["1 + 4 + 7"])
  expect offer(tab, 1) == "Cross off"
  find_ways(tab, 1, ["1 + 4 + 10"])
  expect offer(tab, 1) == "Cross off 32" and offer(tab, 3) == "Cross off"

  crossed = city_grid("_✕✕_✕✕_✕✕_", "✕__✕______")
  tab.click("Cross off 32")
  expect rows(tab) == crossed and offer(tab, 1) == "Cross off"
  tab.click("Undo")
  expect rows(tab) == List<Text>.filled(10, "__________") and tab.is_disabled("Undo")
  tab.click("Redo")
  expect rows(tab) == crossed
}

test "a strike gives more to cross off, and putting the way back leaves the crosses" {
  set_time_limit(2m)
  tab = open_city()
  tab.click("Cross off 32")
  strike(tab, 1, "1 + 4 + 10")
  tab.click("Cross off 10")
  crossed = city_grid("_✕✕_✕✕_✕✕✕", "✕__✕__✕___")
  expect rows(tab) == crossed

  tab.reload()
  tab.click("Close 1 + 4 + 10 for note 1")
  expect closed_valves(tab) == ["1", "4", "10"] and struck(tab, 1) == ["1 + 4 + 10"]
  strike(tab, 1, "1 + 4 + 10")
  expect struck(tab, 1).is_empty() and rows(tab) == crossed and offer(tab, 1) == "Cross off"
}

test "Cross off crosses neither a match nor a square that a match rules out" {
  set_time_limit(2m)
  tab = open_city()
  tick(tab, "A4")
  tab.click("Cross off 24")
  expect rows(tab) == ["···✓······"] + city_grid("_✕✕·✕✕_✕✕_", "✕__·______")[1..]
  tab.click(square("A4"))
  expect offer(tab, 1) == "Cross off 8"
}

test "Cross off leaves the keyboard on its note, and counts no hint" {
  tab = open_hamlet(note_2: ["1 + 3", "1 + 4"])
  tab.click("Note 1")
  how = each("click", "enter", "space")
  if how == "click" { tab.click("Cross off 4") } else { tab.press_in("Cross off 4", how) }
  expect rows(tab) == ["_✕__", "_✕__", "✕___", "✕___"] and tab.is_focused("Note 2")
  expect picked_note(tab) == "Note 1"

  tick(tab, hamlet_answer)
  expect tab.has_text(css(".ending"), "You took no hints.")
}

test "a tab that hasn't heard of another's marks crosses off by the newest" {
  tab = open_hamlet(note_2: ["1 + 3", "1 + 4"])
  newer = `{"sheet":{"rows":[{},{},{"ticked":0},{}]},"strikes":[{"note":1,"valves":[0,3]}],`
    + `"findings":[{"note":1,"valves":[0,2]},{"note":1,"valves":[0,3]}]}`
  save_unheard(tab, newer)
  tab.click("Cross off 4")
  expect rows(tab) == ["·✕_✕", "·✕_✕", "✓···", "·_✕_"]
}

test "Cross off dismisses a hint, as making its crosses by hand would" {
  tab = open_hamlet(note_2: ["1 + 3", "1 + 4"])
  find_ways(tab, 1, ["1 + 4"])
  tab.click("Hint")
  if each(false, true) { tab.click("Tell me more") }
  tab.click(cross_off_button(each(1, 2)))
  expect tab.is_visible("Stuck? Ask the foreman.")
}

// With B4 crossed, the foreman sees that D can only be 4, and the button doesn't.
test "a spelled-out hint stays if Cross off makes only some of its crosses" {
  tab = open_hamlet(note_1: ["1 + 4"])
  tab.click(square("B4"))
  for button in ["Hint", "Tell me more", "Cross off 8"] { tab.click(button) }
  expect tab.is_visible("Mark it for me") and rows(tab)[3] == "_✕✕_"
}

// The model asks, of each square, whether matching it would leave room for any unstruck way.
test "Cross off crosses the open squares that no unstruck way leaves room for, at every size" (
  level: Level,
  number: Index,
  marks: GridMarks,
  strikes: u8,
  missing: Index,
) {
  set_time_limit(2m)
  puzzle = set_puzzle(level, number + 1)
  var work = work_with(marks, puzzle)
  for at, note in puzzle.notes {
    var unstruck = List<List<Int>>()
    for i, way in puzzle.ways(at) {
      if i == missing { continue }
      work.jot_down(at, way)
      if ((strikes >> i) & 1) == 1 { work.set_struck(at, way, true) } else { unstruck.push(way) }
    }

    is_ready = missing >= puzzle.ways(at).size and not unstruck.is_empty()
    var after = copy work, count = 0
    cross_off(puzzle, edit after, at)
    for handle in 0..level.valves {
      for valve in 0..level.valves {
        square = cell(handle, valve)
        was = work.sheet.mark_at(square)
        has_room = unstruck.any(way => way.has(valve) == note.handles.has(handle))
        is_new = is_ready and not has_room and was == :blank and work.sheet.is_possible(square)
        expect after.sheet.mark_at(square) == if is_new { :cross } else { was }
        if is_new { count += 1 }
      }
    }

    expect cells_to_cross(puzzle, work, at).size == count
  }
}
