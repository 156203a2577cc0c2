import test_tabs { css, open_tab }
import ./helpers/page { close_valves, closed_valves, rows, rub_out, square, tick }

with test_tabs

test "clicks cross a square out, match it, and rub it out" {
  tab = open_tab("/")
  tab.click(square("B3"))
  expect rows(tab) == ["____", "__✕_", "____", "____"] and tab.is_visible("0 of 4 matched")
  tab.click(square("B3"))
  expect rows(tab) == ["__·_", "··✓·", "__·_", "__·_"] and tab.is_visible("1 of 4 matched")
  tab.click(square("B3"))
  expect rows(tab) == ["____", "____", "____", "____"]
}

test "a right click matches a square at once, in place of its rivals" {
  tab = open_tab("/")
  tick(tab, "A1 B2 A2")
  expect rows(tab) == ["·✓··", "_·__", "_·__", "_·__"]
  tick(tab, "A2")
  expect tab.is_visible("0 of 4 matched")
}

test "the keyboard moves round the grid and marks it" {
  tab = open_tab("/")
  tab.focus(square("A1"))
  for key in ["up", "left", "x", "right", "x", "backspace", "down", "right", "m"] { tab.press(key) }
  expect rows(tab) == ["✕_·_", "··✓·", "__·_", "__·_"] and tab.is_focused(square("B3"))
  expect tab.count(css(".square[tabindex='0']")) == 1
}

test "marks can be undone and redone, and so can clearing them" {
  tab = open_tab("/")
  expect tab.is_disabled("Undo") and tab.is_disabled("Redo") and tab.is_disabled("Clear")
  tab.click(square("A1"))
  tab.click(square("A2"))
  rub_out(tab)
  expect rows(tab)[0] == "____"
  tab.click("Undo")
  expect rows(tab)[0] == "✕✕__"
  tab.click("Undo")
  expect rows(tab)[0] == "✕___"
  tab.click("Redo")
  expect rows(tab)[0] == "✕✕__"
}

test "the grid lights the selected note's handles and the closed valves" {
  tab = open_tab("/")
  close_valves(tab, [3])
  expect tab.texts(css("tr.lit th")) == ["B", "D"] and tab.texts(css("th.lit")) == ["3"]
}

test "a note says whether it fits the grid, once all its handles are matched" {
  tab = open_tab("/")
  tick(tab, "B4")
  expect tab.count(css(".verdict")) == 0
  tick(tab, "D1 A3")
  expect tab.texts(css(".verdict")) == ["✓ fits grid", "✗ clashes with grid"]
}

test "selecting a note closes the valves that its handles are matched to" {
  tab = open_tab("/")
  tick(tab, "A3 D4")
  tab.click("Note 2")
  expect closed_valves(tab) == ["3"]
}

test "Ctrl+Z undoes a mark, and Ctrl+Shift+Z redoes it" {
  tab = open_tab("/")
  tab.click(square("A1"))
  tab.press("ctrl+z")
  expect rows(tab)[0] == "____"
  tab.press("ctrl+shift+z")
  expect rows(tab)[0] == "✕___"
}

test "crossing a square that's crossed already leaves Undo and Redo as they were" {
  tab = open_tab("/")
  for name in ["A1", "A2", "A3"] { tab.click(square(name)) }
  tab.click("Undo")
  tab.press_in(square("A1"), "x")
  expect tab.is_enabled("Redo")
  tab.click("Undo")
  expect rows(tab)[0] == "✕___"
}
