// When the ending takes the keyboard and scrolls the page, and when it doesn't.
import test_tabs { BrowserTab, css, open_tab, wait }
import ./helpers/hamlet { save_unheard, solved_save }
import ./helpers/page { square, take_hint, tick }
import ./helpers/window { open_in_window, page_scroll, scroll_page, scroll_to_top }
import ./level { Level }
import ./setter { set_puzzle }

with test_tabs

// The squares that solve a puzzle, such as "A3".
fn answer(level: Level, number: Int) -> List<Text> {
  wiring = set_puzzle(level, number).wiring
  List.filled_by(wiring.size, handle => "{handle_name(handle)}{valve_name(wiring[handle])}")
}

// The scroll, and the label of whatever has the keyboard.
fn place(tab: BrowserTab) -> (F64, Text?) {
  wait(1s)
  focused = css(":focus")
  if tab.count(focused) == 0 { return (page_scroll(tab), none) }
  (page_scroll(tab), tab.attribute(focused, "aria-label") else "unlabeled")
}

test "the back arrow steps through solved puzzles, and the page stays at its top" {
  set_time_limit(2m)
  tab = open_in_window("/", 390, 844)
  for number in 1..=3 {
    tick(tab, answer(:hamlet, number).join(" "))
    tab.click("Next puzzle")
  }

  tab.focus("Previous number")
  for number in reverse 1..=3 {
    tab.press("enter")
    expect tab.is_visible("No. {number} ✓") and tab.is_visible("All labeled")
    expect page_scroll(tab) == 0.0
    if number > 1 { expect tab.is_focused("Previous number") }
  }

  tab.visit("/?size=hamlet&no=2")
  expect tab.is_visible("All labeled") and page_scroll(tab) == 0.0
}

type Route =
  | address
  | arrow_by_key
  | arrow_by_click
  | back
  | forward
  | reload
  | own_size
  | bare_address

// Opens Hamlets 2 and 3 by every route, on a phone, and notes the place after each.
fn tour(is_solved: Bool) -> List<(F64, Text?)> {
  tab = open_tab("/", browser: if is_solved { "solved" } else { "unsolved" })
  tab.resize(390, 844)
  for number in 2..=3 {
    tab.visit("/?size=hamlet&no={number}")
    tick(tab, answer(:hamlet, number)[if is_solved { 0 } else { 1 }..].join(" "))
  }

  var places = List<(F64, Text?)>()
  for route in Route.all {
    match route {
      :address => tab.visit("/?size=hamlet&no=2")
      :arrow_by_key => tab.press_in("Next number", "enter")
      :arrow_by_click => tab.click("Previous number")
      :back => tab.back()
      :forward => tab.forward()
      :reload => tab.reload()
      :own_size => tab.press_in(css(".sizes [aria-current]"), "enter")
      :bare_address => tab.visit("/")
    }

    expect tab.is_visible("All labeled") == is_solved
    places.push(place(tab))
    scroll_page(tab, 30.0)
  }

  places
}

test "a solved puzzle opens with the scroll and the keyboard of an unsolved one, by any route" {
  set_time_limit(2m)
  expect tour(is_solved: true) == tour(is_solved: false)
}

test "a win in another tab shows the ending here, and scrolls nothing" {
  set_time_limit(2m)
  here = open_tab("/?size=hamlet&no=3")
  there = open_tab("/?size=hamlet&no=3")
  here.resize(390, 844)

  // Having won here once makes no difference.
  tick(here, "A4 B2 C1 D3")
  here.click("Undo")

  // The foreman's button goes with his card, and so can't keep the keyboard.
  (target, keeps_keyboard) = each(("Next number", true), (square("A1"), true), ("Hint", false))
  here.focus(target)
  scroll_to_top(here)
  expect place(here).0 == 0.0

  tick(there, "D3")
  expect place(here).0 == 0.0 and here.is_visible("All labeled")
  expect not here.is_focused(css(".ending"))
  if keeps_keyboard { expect here.is_focused(target) }
}

type WinningMove = click | right_click | key | foreman | undo | undo_by_key | redo | redo_by_key

// Solves the puzzle that's open, with this as the last move.
fn win_by(move: WinningMove, tab: BrowserTab, answer: [Text]) {
  last = square(answer[0])
  tick(tab, answer[1..].join(" "))
  match move {
    :click => for _ in 0..2 { tab.click(last) }
    :right_click => tab.right_click(last)
    :key => tab.press_in(last, "m")
    :foreman => take_hint(tab)
    :undo | :undo_by_key => {
      tab.right_click(last)
      tab.click("Clear")
      if move == :undo { tab.click("Undo") } else { tab.press_in("Next number", "ctrl+z") }
    }
    :redo | :redo_by_key => {
      tab.right_click(last)
      tab.click("Undo")
      if move == :redo { tab.click("Redo") } else { tab.press_in("Next number", "ctrl+shift+z") }
    }
  }
}

fn expect_whole_ending(tab: BrowserTab, window_height: Int) {
  wait(1s)
  ending = tab.bounding_box(css(".ending"))
  expect 0.0 <= ending.y and ending.y + ending.height <= F64(window_height)
  expect tab.is_focused(css(".ending"))
}

test "any move that wins gives the ending the keyboard, and brings all of it into view" {
  set_time_limit(2m)
  tab = open_in_window("/?size=hamlet&no=3", 390, 844)
  win_by(each(WinningMove.all), tab, answer(:hamlet, 3))
  expect_whole_ending(tab, 844)
}

// From 1100 by 640 up, the grid's column stays in view while the notes scroll past it.
test "a win shows the whole ending in every layout, wherever the page was scrolled to" {
  set_time_limit(2m)
  tab = open_tab("/?size=city&no=4711")
  tick(tab, answer(:city, 4711).join(" "))
  (width, height) = each((320, 568), (844, 390), (1100, 640), (1366, 650), (1920, 700), (1280, 600))
  tab.resize(width, height)

  for distance in [0.0, 60.0, 700.0, 3000.0] {
    tab.press_in("Next number", "ctrl+z")
    scroll_page(tab, distance)
    tab.press("ctrl+shift+z")
    expect_whole_ending(tab, height)
  }
}

test "a win scrolls nothing if the whole ending is in view already" {
  tab = open_in_window("/?size=city&no=4711", 1440, 800)
  tick(tab, answer(:city, 4711).join(" "))
  expect place(tab) == (0.0, some("Solved"))
}

test "a move that only brings news of another tab's win leaves the keyboard alone" {
  tab = open_tab("/")
  tab.click(square("A1"))
  save_unheard(tab, solved_save())
  tab.press_in(square("B2"), each("x", "ctrl+z"))
  expect tab.is_visible("All labeled") and tab.is_focused(square("B2"))
}
