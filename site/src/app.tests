import test_tabs { css, open_tab }
import ./helpers/hamlet { hamlet_answer }
import ./helpers/page {
  close_valves, closed_valves, rows, settle_button, square, take_hint, tick, ways,
}

with test_tabs

test "the README's example solves Hamlet No. 1" {
  tab = open_tab("/?size=hamlet&no=1")
  close_valves(tab, [1, 4])
  expect ways(tab, 1) == ["1 + 4"]
  tab.click("Cross off 8")

  tab.click("Note 2")
  expect ways(tab, 2) == ["?", "?"]
  close_valves(tab, [1, 3, 3, 4])
  expect ways(tab, 2) == ["1 + 3", "1 + 4"] and rows(tab)[0] == "✕__✕"
  for button in ["Close 1 + 3 for note 2", settle_button] { tab.click(button) }
  expect rows(tab) == ["✕✕_✕", "_✕✕✕", "✕_✕✕", "✕✕✕_"]

  for name in ["A3", "B1", "D4", "C2"] { tab.double_click(square(name)) }
  expect tab.is_visible("All labeled")
}

test "solving a puzzle says so, is counted once, and leads to the next" {
  tab = open_tab("/")
  tick(tab, hamlet_answer)
  expect tab.has_text(
    css(".ending"),
    "Nobody ever touched C, but it has to work valve 2, so go on and give it a turn. You took no hints.",
  )
  tab.click("Undo")
  expect tab.count(css(".ending")) == 0
  tab.click("Redo")
  expect tab.texts(css(".sizes small")) == ["1 solved", "6 valves", "8 valves", "10 valves"]
  expect tab.is_visible("No. 1 ✓")

  tab.click("Next puzzle")
  expect tab.is_visible("No. 2") and tab.title() == "Hamlet No. 2 · The Unmarked Valves"
}

test "a win turns the water back on, and the untouched handle can be turned at last" {
  tab = open_tab("/")
  close_valves(tab, [2, 4])
  tick(tab, hamlet_answer)
  expect closed_valves(tab).is_empty() and tab.count(css(".tag")) == 0
  tab.click("Handle C, never touched")
  expect closed_valves(tab) == ["2"] and tab.count(css(".cobweb")) == 0
}

test "the ending counts the hints that were taken" {
  tab = open_tab("/")
  take_hint(tab)
  tab.click("Hint")
  tick(tab, hamlet_answer)
  expect tab.has_text(css(".ending"), "You took 2 hints.")
}

test "another puzzle starts afresh, and Back finds the marks where they were" {
  tab = open_tab("/")
  tab.click(square("A1"))
  close_valves(tab, [2])
  tab.click("Hint")
  tab.click(css(".sizes a:nth-child(2)"))
  expect tab.address().ends_with("?size=village&no=1") and rows(tab) == List.filled(6, "______")
  expect closed_valves(tab).is_empty() and tab.is_disabled("Undo") and tab.is_visible("Hint")

  tab.back()
  expect rows(tab)[0] == "✕___"
}

test "the next puzzle skips those that are solved" {
  tab = open_tab("/?size=hamlet&no=2")
  while tab.count(css(".foreman")) == 1 { take_hint(tab) }
  tab.click("Previous number")
  tick(tab, hamlet_answer)
  tab.click("Next puzzle")
  expect tab.is_visible("No. 3") and tab.is_visible("2 solved")
}

test "after the last number, the next puzzle is the first that's unsolved" {
  tab = open_tab("/")
  tick(tab, hamlet_answer)
  tab.visit("/?size=hamlet&no=999999")
  while tab.count(css(".foreman")) == 1 { take_hint(tab) }
  tab.click("Next puzzle")
  expect tab.is_visible("No. 2")
}

test "a size whose last puzzle was solved leads to its first unsolved one" {
  tab = open_tab("/")
  tick(tab, hamlet_answer)
  tab.click(css(".sizes a:nth-child(2)"))
  tab.click(css(".sizes a:nth-child(1)"))
  expect tab.address().ends_with("?size=hamlet&no=2")
  tab.click("Previous number")
  expect tab.count(css(".ending")) == 1 and tab.count(css("a.arrow")) == 1
}

test "an address that names no puzzle opens the last one" {
  tab = open_tab("/?size=village&no=7")
  tab.visit(each("/", "/?size=castle&no=1", "/?size=town&no=0", "/?size=town&no=1000000", "/?no=x"))
  expect tab.address().ends_with("?size=village&no=7") and tab.is_visible("No. 7")
}

const bad_link = "That link names no puzzle."

test "an address that names no puzzle gets a notice, unless it has neither a size nor a number" {
  tab = open_tab("/?size=city&no=4")
  expect not tab.is_visible(bad_link)
  (address, has_notice) = each(
    ("/?size=city&no=0", true),
    ("/?size=castle&no=4", true),
    ("/?size=town", true),
    ("/?no=5", true),
    ("/?size=&no=", true),
    ("/", false),
    ("/?from=a-friend", false),
  )

  tab.visit(address)
  expect tab.title().starts_with("City No. 4 ") and tab.is_visible(bad_link) == has_notice

  // The address has been put right.
  tab.reload()
  expect tab.title().starts_with("City No. 4 ") and not tab.is_visible(bad_link)
}

test "two tabs can each have a puzzle of their own" {
  first = open_tab("/")
  second = open_tab("/?size=village&no=2")
  tick(first, hamlet_answer)
  expect first.is_visible("No. 1 ✓") and second.is_visible("No. 2")
  expect second.texts(css(".sizes small"))[0] == "1 solved" and rows(second)[0] == "______"
}

test "hints alone finish the largest puzzle" {
  set_time_limit(2m)
  tab = open_tab("/?size=city&no=1")
  while tab.count(css(".foreman")) == 1 { take_hint(tab) }
  expect tab.is_visible("10 of 10 matched") and tab.count(css(".verdict.clash")) == 0
  expect tab.count(css(".verdict")) == tab.count(css(".slip"))
}

test "the largest puzzle fits a phone, a tablet and a laptop, and can be played there" {
  set_time_limit(2m)
  tab = open_tab("/?size=city&no=2")
  for width in [360, 820, 1100, 1440] {
    tab.resize(width, 800)
    expect not tab.overflows_horizontally(css("html"))
    expect tab.bounding_box(square("K10")).width >= 22.0
      and tab.bounding_box("Valve 10").width >= 32.0
    expect not tab.bounding_box(css(".map")).overlaps(tab.bounding_box(css("table")))
  }
}

test "no run of clicks and keys breaks the page" {
  set_time_limit(2m)
  tab = open_tab(each("/", "/?size=village&no=3"))
  tab.run_random_steps(80)
}

test "the keys for Undo and Redo work wherever the focus is, or if it's nowhere" {
  tab = open_tab("/?size=hamlet&no=2")
  tab.click(square("A1"))
  tab.click(css("h1"))

  // The page has some two dozen stops for the Tab key, so this goes all the way round.
  for _ in 0..30 {
    tab.press("ctrl+z")
    expect rows(tab)[0] == "____"
    tab.press("ctrl+shift+z")
    expect rows(tab)[0] == "✕___"
    tab.press("tab")
  }
}

// A control may remove or disable itself, and so may the card that it's on.
test "no key that's pressed in or under the grid sends the keyboard back up the desk" {
  set_time_limit(2m)
  tab = open_tab("/")
  tick(tab, "A3 B1 D4")
  tab.click("Hint")
  if each(false, true) { tick(tab, "C2") }

  tab.focus(css(".square[tabindex='0']"))
  for _ in 0..each(0..5) { tab.press("tab") }
  tab.press(each("enter", "ctrl+z"))
  if tab.is_visible("Keep them") { tab.press_in(each("Keep them", "Rub them out"), "enter") }
  if tab.is_visible("No. 2") { return }  // A new puzzle does start from the top.

  tab.press("tab")
  expect tab.count(css(".desk-map :focus, .desk-notes :focus")) == 0
}
