import test_tabs { BrowserTab, css, open_tab }
import ./helpers/hamlet { open_hamlet }
import ./helpers/page {
  close_valves, closed_valves, find_ways, foreman_says, picked_note, rows, square, strike, struck,
  take_hint, tick, ways,
}
import ./helpers/window { open_in_window, scroll_to_foot, scroll_to_top }

with test_tabs

// With the one way of note 1 found, the first hint is about the grid.
test "a hint nudges, then explains, and then makes its marks as one step" {
  tab = open_hamlet(note_1: ["1 + 4"])
  tab.click("Note 2")
  tab.click("Hint")
  expect foreman_says(tab) == "Note 1 rules out something that's still open in your grid."
  expect picked_note(tab) == "Note 1" and tab.count(css(".hinted")) == 0

  tab.click("Tell me more")
  expect foreman_says(tab).starts_with("Only 1 + 4 can explain note 1.")
    and tab.count(css(".hinted")) == 8

  tab.click("Mark it for me")
  expect rows(tab) == ["✕__✕", "_✕✕_", "✕__✕", "_✕✕_"] and tab.count(css(".hinted")) == 0
  tab.click("Undo")
  expect rows(tab) == ["____", "____", "____", "____"]
}

test "a hint stays while its marks are made by hand, and goes with the last" {
  tab = open_hamlet(note_1: ["1 + 4"])
  tab.click("Hint")
  tab.click("Tell me more")
  for name in "A1 A4 B2 B3 C1 C4 D2".split(' ') { tab.click(square(name)) }
  expect tab.is_visible("Mark it for me")
  tab.click(square("D3"))
  expect foreman_says(tab) == "Stuck? Ask the foreman."
}

test "a spelled-out hint goes at Thanks, a mark on another square, Undo, Redo or Clear" {
  tab = open_hamlet(note_1: ["1 + 4"])
  for name in ["A1", "A4"] { tab.click(square(name)) }
  for change in ["Thanks", square("B1"), "Undo", "Redo", "Clear"] {
    tab.click("Hint")
    tab.click("Tell me more")
    expect tab.count(css(".hinted")) > 0
    tab.click(change)
    if change == "Clear" { tab.click("Rub them out") }
    expect foreman_says(tab) == "Stuck? Ask the foreman." and tab.count(css(".hinted")) == 0
  }
}

test "a full grid that's wrong is called out, and a hint takes back a wrong match" {
  tab = open_tab("/")
  tick(tab, "A2 B1 C3 D4")
  expect foreman_says(tab) == "Every handle is matched, but a note clashes with your grid."
  expect tab.texts(css(".verdict")) == ["✓ fits grid", "✗ clashes with grid"]
  take_hint(tab)
  expect rows(tab) == ["·_··", "✓···", "··✓·", "···✓"]
}

test "Thanks leaves a wrong match where it is, and the next hint starts again from its nudge" {
  tab = open_tab("/")
  tick(tab, "A2 B1 C3 D4")
  for button in ["Hint", "Tell me more"] { tab.click(button) }
  expect foreman_says(tab) == "Handle A doesn't work valve 2."
  tab.click("Thanks")
  expect rows(tab) == ["·✓··", "✓···", "··✓·", "···✓"]
  expect foreman_says(tab) == "Every handle is matched, but a note clashes with your grid."
  tab.click("Hint")
  expect foreman_says(tab) == "One of your marks is wrong." and tab.is_visible("Tell me more")
}

// The hint used to stay up, and "Mark it for me" then rubbed out the right mark.
test "a hint about a mistake goes when the player marks that square rightly" {
  tab = open_tab("/")
  (name, wrong_key, right_key) = each(("A3", "x", "m"), ("A1", "m", "x"))
  tab.press_in(square(name), wrong_key)
  tab.click("Hint")
  tab.click("Tell me more")

  tab.press_in(square(name), wrong_key)
  expect tab.is_visible("Mark it for me")
  tab.press_in(square(name), right_key)
  expect foreman_says(tab) == "Stuck? Ask the foreman."
}

test "thanking the foreman leaves the keyboard by his card" {
  tab = open_tab("/")
  tab.click("Hint")
  tab.press_in("Thanks", "enter")
  tab.press("tab")
  expect tab.is_focused("Hint")
}

test "striking what really happened is a mistake, and putting it back leaves its crosses" {
  tab = open_hamlet(note_2: ["1 + 3", "1 + 4"])
  strike(tab, 2, "1 + 3")
  tab.click("Cross off 8")
  crossed: List<Text> = ["_✕✕_", "_✕✕_", "✕__✕", "✕__✕"]

  tab.click("Hint")
  expect foreman_says(tab) == "One of your marks is wrong." and tab.count(css(".hinted")) == 0
  tab.click("Tell me more")
  expect foreman_says(tab) == "Nothing rules out 1 + 3 for note 2."
  expect tab.texts(css(".hinted")) == ["1 + 3"]
  if each(true, false) { tab.click("Mark it for me") } else { strike(tab, 2, "1 + 3") }
  expect struck(tab, 2).is_empty() and rows(tab) == crossed

  for button in ["Hint", "Tell me more"] { tab.click(button) }
  expect foreman_says(tab) == "Nothing rules out valve 3 for handle A."
  tab.click("Undo")
  expect struck(tab, 2) == ["1 + 3"] and rows(tab) == crossed
}

const first_note_nudge = "Note 1 has a way that you haven't found."

test "the foreman helps to find a note's ways before he reasons from it" {
  set_time_limit(2m)
  tab = open_tab("/?size=city&no=4711")
  tab.click("Hint")
  expect foreman_says(tab) == first_note_nudge
  tab.click("Tell me more")
  expect foreman_says(tab) == "Try it with valve 1 closed." and tab.count(css(".hinted")) == 0
  tab.click("Show me")
  expect closed_valves(tab) == ["1", "4", "7"] and ways(tab, 1) == ["1 + 4 + 7", "?"]
  expect rows(tab) == List<Text>.filled(10, "__________") and tab.is_disabled("Undo")

  tab.click("Hint")
  expect foreman_says(tab) == first_note_nudge
  tab.click("Tell me more")
  close_valves(tab, [7])
  expect foreman_says(tab) == "Try it with valve 10 closed."
  close_valves(tab, [10])
  expect foreman_says(tab) == "Stuck? Ask the foreman."

  tab.click("Hint")
  expect foreman_says(tab) == "Note 1 rules out something that's still open in your grid."
  tick(tab, "A3 B7 C5 D4 E8 F10 G2 H6 J1 K9")
  expect tab.has_text(css(".ending"), "You took 3 hints.")
}

test "a hint about a way stays up as another is found, and names a valve that's new by then" {
  set_time_limit(2m)
  tab = open_tab("/?size=city&no=4711")
  tab.click("Hint")
  find_ways(tab, 1, ["1 + 4 + 10"])
  expect foreman_says(tab) == first_note_nudge
  tab.click("Tell me more")

  // The way that he has in mind is one of note 3's too.
  find_ways(tab, 3, ["1 + 4 + 7"])
  expect foreman_says(tab) == "Try it with valve 7 closed."
  tab.click("Show me")
  expect tab.texts(css(".selected .way")) == ["1 + 4 + 7", "1 + 4 + 10"]
}

test "a hint about a way goes at any mark, or when either tab finds that way" {
  (here, there) = (open_tab("/"), open_tab("/"))
  here.click("Note 2")
  here.click("Hint")
  expect foreman_says(here) == first_note_nudge
  expect picked_note(here) == "Note 1"
  if each(false, true) { here.click("Tell me more") }

  tab = each(here, there)
  if each(false, true) { tab.click(square("A1")) } else { close_valves(tab, [1, 4]) }
  expect foreman_says(here) == "Stuck? Ask the foreman."
}

test "being shown a way is no step of Undo, and leaves Redo as it was" {
  tab = open_tab("/")
  for target in [square("A1"), "Undo"] { tab.click(target) }
  take_hint(tab)
  expect ways(tab, 1) == ["1 + 4"] and tab.is_disabled("Undo") and tab.is_enabled("Redo")
}

fn expect_whole_width(tab: BrowserTab, note_number: Int, window_width: Int) {
  expect picked_note(tab) == "Note {note_number}"
  slip = tab.bounding_box(css(".slip.selected"))
  expect 0.0 <= slip.x and slip.x + slip.width <= F64(window_width)
}

// Presses his button. The card stays where it is if it still fits, and otherwise ends at the
// window's foot.
fn expect_least_scroll(tab: BrowserTab, button: Str, window_height: Int) {
  tab.hover(button)
  before = tab.bounding_box(css(".foreman"))
  tab.click(button)
  card = tab.bounding_box(css(".foreman"))
  foot = F64(window_height)
  expect 0.0 <= card.y and card.y + card.height <= foot
  if 0.0 <= before.y and before.y + card.height <= foot - 1.0 {
    expect card.y == before.y
  } else {
    expect card.y + card.height > foot - 2.0
  }
}

test "at the foot of a phone's page, the foreman's whole card stays in view as he speaks" {
  tab = open_in_window("/", 390, 844)
  close_valves(tab, [1, 4])
  scroll_to_foot(tab)
  for button in ["Hint", "Tell me more"] { expect_least_scroll(tab, button, 844) }
}

// From 1100 by 640 up, the grid's column stays in view while the notes scroll past it.
test "the foreman's whole card stays in view in every layout, when he has a lot to say" {
  set_time_limit(2m)
  tab = open_tab("/?size=city&no=4711")
  find_ways(tab, 1, ["1 + 4 + 7", "1 + 4 + 10"])
  (width, height) = each((320, 568), (844, 390), (1100, 640), (1366, 650), (1600, 640), (1440, 900))
  tab.resize(width, height)
  scroll_to_top(tab)
  for button in ["Hint", "Tell me more"] { expect_least_scroll(tab, button, height) }
}

test "a hint scrolls the row to its note, and Show me brings in the whole map" {
  set_time_limit(2m)
  tab = open_tab("/?size=city&no=4711")
  (width, height) = each((390, 844), (320, 568), (844, 390), (1099, 600), (1100, 600))
  tab.resize(width, height)
  tab.click("Note 5")
  expect_least_scroll(tab, "Hint", height)
  expect_whole_width(tab, 1, width)

  for target in ["Tell me more", "Note 5", "Show me"] { tab.click(target) }
  expect_whole_width(tab, 1, width)
  map = tab.bounding_box(css(".map"))
  expect 0.0 <= map.y and map.y + map.height <= F64(height)
}

test "hints scroll the row to each note in turn, even to one that was picked already" {
  set_time_limit(2m)
  tab = open_in_window("/?size=village&no=4", 390, 844)
  var picked = Set<Int>()
  while tab.count(css(".foreman")) == 1 {
    tab.scroll_by(css(".notes ol"), if picked.size % 2 == 0 { 2000.0 } else { -2000.0 }, 0.0)
    tab.click("Hint")
    if foreman_says(tab).strip_prefix("Note ") is some(rest) {
      number = rest[..1].to_int() else panic("no note is named")
      expect_whole_width(tab, number, 390)
      picked.add(number)
    }

    tab.click("Tell me more")
    tab.click(css(".foreman .primary"))
  }

  expect picked.size == tab.count(css(".slip"))
}
