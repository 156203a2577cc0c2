// Striking a way, and putting it back.
import test_tabs { css, open_blank_tab, open_tab }
import ./helpers/hamlet { hamlet_answer, hamlet_key, open_hamlet, save_unheard, solved_save }
import ./helpers/page {
  closed_valves, cross_off_button, find_ways, picked_note, rows, rub_out, square, strike, struck,
  tick, ways,
}

with test_tabs

const both: List<Text> = ["1 + 3", "1 + 4"]
const empty_grid = List<Text>.filled(4, "____")

test "a way is struck and put back by mouse, touch or keyboard, on its own note only" {
  tab = open_blank_tab()
  tab.add_touch_screen()
  tab.visit("/")
  find_ways(tab, 2, ["1 + 4"])
  find_ways(tab, 1, ["1 + 4"])

  (button, how) = ("Strike 1 + 4 for note 2", each("click", "tap", "enter", "space"))
  for is_struck in [true, false] {
    match how {
      "click" => tab.click(button)
      "tap" => tab.tap(button)
      else => tab.press_in(button, how)
    }

    expect struck(tab, 2).has("1 + 4") == is_struck and struck(tab, 1).is_empty()
    expect tab.attribute(button, "aria-pressed") == "{is_struck}" and tab.is_focused(button)
    expect ways(tab, 2) == ["1 + 4", "?"] and picked_note(tab) == "Note 1"
  }
}

test "a struck way can be tried and found again, and stays struck, even after a reload" {
  tab = open_hamlet(note_1: ["1 + 4"], note_2: both)
  strike(tab, 2, "1 + 3")
  tab.reload()
  tab.click("Close 1 + 3 for note 2")
  expect closed_valves(tab) == ["1", "3"] and struck(tab, 2) == ["1 + 3"]
  find_ways(tab, 2, both)
  expect struck(tab, 2) == ["1 + 3"]
}

test "strikes and squares are undone in turn, and Undo loses no way that was found since" {
  tab = open_hamlet(note_2: ["1 + 3"])
  strike(tab, 2, "1 + 3")
  tab.click(square("A1"))
  find_ways(tab, 2, ["1 + 4"])

  tab.click("Undo")
  expect rows(tab) == empty_grid and struck(tab, 2) == ["1 + 3"]
  tab.click("Undo")
  expect struck(tab, 2).is_empty() and ways(tab, 2) == both and tab.is_disabled("Clear")
  tab.click("Redo")
  expect rows(tab) == empty_grid and struck(tab, 2) == ["1 + 3"]
}

test "an older save opens unstruck, Clear asks about strikes, and a win fixes them" {
  tab = open_blank_tab()
  saved = `{"sheet":{"rows":[{"crossed":[]},{"crossed":[]},{"crossed":[]},{"crossed":[]}]},`
    + `"hints_taken":0,"findings":[{"note":1,"valves":[0,2]},{"note":1,"valves":[0,3]}]}`
  tab.store(:local, hamlet_key, saved)
  tab.visit("/")
  expect ways(tab, 2) == both and struck(tab, 2).is_empty() and tab.is_enabled("Cross off 4")

  for way in both { strike(tab, 2, way) }
  expect tab.texts(cross_off_button(2)) == ["Cross off"] and tab.is_disabled(cross_off_button(2))
  expect rows(tab) == empty_grid
  rub_out(tab)
  expect ways(tab, 2) == both and struck(tab, 2).is_empty()
  tab.click("Undo")
  expect struck(tab, 2) == both

  tick(tab, hamlet_answer)
  expect tab.is_visible("All labeled")
    and tab.texts(css(".verdict")) == ["✓ fits grid", "✓ fits grid"]
  for way in both {
    expect tab.is_disabled("Strike {way} for note 2")
    tab.fire_event("Strike {way} for note 2", "click")
  }

  expect struck(tab, 2) == both
  tab.click("Clear")
  expect rows(tab) == empty_grid and struck(tab, 2).is_empty() and ways(tab, 2) == both
}

test "a tab that hasn't heard of another's win strikes nothing" {
  tab = open_hamlet(note_1: ["1 + 4"], note_2: both)
  save_unheard(tab, solved_save(note_2: ["1 + 3"]))
  strike(tab, 2, "1 + 3")
  expect tab.is_visible("All labeled") and struck(tab, 2).is_empty()
  expect tab.is_focused("Strike 1 + 3 for note 2")
}

test "a strike dismisses a hint, in this tab and in another" {
  (here, there) = (open_hamlet(note_1: ["1 + 4"], note_2: both), open_tab("/"))
  here.click("Hint")
  if each(false, true) { here.click("Tell me more") }
  strike(each(here, there), 2, "1 + 4")
  expect here.is_visible("Stuck? Ask the foreman.") and struck(here, 2) == ["1 + 4"]
}

test "Undo strikes no way that has gone with the browser's storage" {
  tab = open_hamlet(note_1: ["1 + 4"], note_2: both)
  strike(tab, 2, "1 + 3")
  rub_out(tab)
  tab.store(:local, hamlet_key, none)
  tab.click("Undo")
  find_ways(tab, 2, ["1 + 3"])
  expect ways(tab, 2) == ["1 + 3", "?"] and struck(tab, 2).is_empty()
}
