// The page keeps still under the player's finger.
import test_tabs { BoundingBox, BrowserTab, css, wait }
import ./helpers/page {
  close_valves, cross_off_button, find_ways, rows, settle_button, square, tick, words_under_map,
}
import ./helpers/window { open_in_window, page_height, scroll_to_foot, scroll_until }

with test_tabs

// Presses wherever the pointer is, even if the page has moved under it, and checks that the part
// hasn't moved.
fn tap_leaves_still(tab: BrowserTab, part: Str) {
  before = tab.bounding_box(part)
  tab.pointer_down()
  tab.pointer_up()
  wait(600ms)
  expect_same_place(before, tab.bounding_box(part))
}

fn expect_same_place(before: BoundingBox, after: BoundingBox) {
  expect (after.x - before.x).abs() <= 1.0 and (after.y - before.y).abs() <= 1.0
}

test "two taps match a square, though the first dismisses a hint at the page's foot" {
  set_time_limit(2m)
  (width, height) = each((390, 844), (360, 640), (768, 1024))
  tab = open_in_window("/?size=city&no=4711", width, height)
  find_ways(tab, 1, ["1 + 4 + 7", "1 + 4 + 10"])
  scroll_to_foot(tab)
  tab.click("Hint")
  if each(true, false) { tab.click("Tell me more") }

  tab.hover(square("E8"))
  for _ in 0..2 { tap_leaves_still(tab, css("table")) }
  expect tab.is_visible("Stuck? Ask the foreman.")
  expect rows(tab)[4] == "·······✓··" and tab.count(css(".crossed")) == 0
}

test "two taps turn a match into a cross, though the first takes a verdict away" {
  set_time_limit(2m)
  (width, height) = each((390, 844), (360, 640))
  tab = open_in_window("/?size=city&no=1", width, height)
  scroll_until(tab, css(".tools"), F64(height) - tab.bounding_box("Undo").height)
  before = tab.bounding_box(css("table"))
  tick(tab, "A1 E2 H3")
  expect tab.texts(css(".slip:nth-child(5) .verdict")) == ["✗ clashes with grid"]
  expect_same_place(before, tab.bounding_box(css("table")))

  tab.hover(square("H3"))
  for _ in 0..2 { tap_leaves_still(tab, css("table")) }
  expect tab.count(css(".verdict")) == 0 and rows(tab)[7..9] == ["··✕_______", "··________"]
}

test "Cross off stays where it is, though its note's title is off the screen" {
  set_time_limit(2m)
  is_phone = each(true, false)
  (width, height) = if is_phone { (360, 640) } else { (1366, 768) }
  tab = open_in_window("/?size=city&no=4711", width, height)
  find_ways(tab, 1, ["1 + 4 + 7", "1 + 4 + 10"])
  if is_phone { scroll_until(tab, "Cross off 32", 20.0) } else { scroll_to_foot(tab) }

  tab.hover("Cross off 32")
  expect tab.bounding_box("Note 1").y < 0.0
  tap_leaves_still(tab, cross_off_button(1))
  expect tab.count(css(".crossed")) == 32 and tab.is_focused("Note 1")
}

test "settling a note leaves the map where it is, though the button is partly off the screen" {
  set_time_limit(2m)
  tab = open_in_window("/", 1366, 680)
  close_valves(tab, [1, 4])
  offer = tab.bounding_box(settle_button)

  // Pointing comes first, since it would scroll the whole button into view.
  tab.point_at(settle_button, 20.0, 4.0)
  tab.resize(1366, (offer.y + offer.height - 8.0).to_int_clamped(0, 680))
  expect tab.bounding_box(settle_button) == offer
  tap_leaves_still(tab, css(".map"))
  expect rows(tab) == ["✕__✕", "_✕✕_", "✕__✕", "_✕✕_"] and tab.is_focused("Open all")
}

// On the narrower screen, the advice takes a fourth line.
test "the advice to cross out goes with the last cross, and the grid never moves" {
  set_time_limit(2m)
  tab = open_in_window("/", each(390, 280), 844)
  close_valves(tab, [1, 4])
  scroll_to_foot(tab)
  for name in "B2 B3 D2 D3 A1 A4 C1 C4".split(' ') {
    expect words_under_map(tab)
      .ends_with("There's no way left to find, so cross out what B and D can't be.")
    tab.hover(square(name))
    tap_leaves_still(tab, css("table"))
  }

  expect words_under_map(tab).ends_with("There's no way left to find.")
}

// A browser scrolls to keep whatever is at the window's top in place, and these words move down as
// they lose a line.
test "the grid stays put as the advice to cross out goes, with those words at the window's top" {
  set_time_limit(2m)
  tab = open_in_window("/", 280, 640)
  close_valves(tab, [1, 4])
  scroll_until(tab, css(".strip p"), -5.0)
  tab.hover("Cross off 8")
  tap_leaves_still(tab, css("table"))
  expect words_under_map(tab).ends_with("There's no way left to find.")
}

test "the room that a hint took stays after Thanks, and goes at a reload" {
  set_time_limit(2m)
  tab = open_in_window("/?size=city&no=4711", 390, 844)
  find_ways(tab, 1, ["1 + 4 + 7", "1 + 4 + 10"])
  at_first = page_height(tab)
  for button in ["Hint", "Tell me more"] { tab.click(button) }
  with_hint = page_height(tab)
  expect with_hint > at_first

  tab.click("Thanks")
  expect page_height(tab) == with_hint
  tab.reload()
  expect page_height(tab) == at_first
}
