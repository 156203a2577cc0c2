// When the ending takes the keyboard and scrolls the page, and when it doesn't.
import test_tabs { BrowserTab, css, open_tab }
import ./grid { tick }
import ./level { Level }
import ./setter { set_puzzle }

with test_tabs

// The squares that solve a puzzle, such as "A3".
fn answer(level: Level, number: Int) -> List<Text> {
  wiring = set_puzzle(level, number).wiring
  List.filled_by(wiring.size, handle => "{handle_name(handle)}{valve_name(wiring[handle])}")
}

// How far down the page the window is.
fn scroll(tab: BrowserTab) -> F64 { -tab.bounding_box(css(".masthead")).y }

test "the back arrow steps through solved puzzles, and the page stays at its top" {
  set_time_limit(2m)
  tab = open_tab("/")
  tab.resize(390, 844)
  for number in 1..=3 {
    tick(tab, answer(:hamlet, number).join(" "))
    tab.click("Next puzzle")
  }

  tab.focus("Previous number")
  for number in reverse 1..=3 {
    tab.press("enter")
    expect tab.is_visible("No. {number} ✓") and tab.is_visible("All labeled")
    expect scroll(tab) == 0.0
    if number > 1 { expect tab.is_focused("Previous number") }
  }

  tab.visit("/?size=hamlet&no=2")
  expect tab.is_visible("All labeled") and scroll(tab) == 0.0
}
