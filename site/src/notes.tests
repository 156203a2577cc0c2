import test_tabs { BrowserTab, css, open_tab }
import ./helpers/hamlet { open_hamlet }
import ./helpers/page {
  close_valves, closed_valves, cross_off_button, find_ways, rows, settle_button, square, strike,
  tick, ways, words_under_map,
}

with test_tabs

test "the notes say which handles were closed, and what happened" {
  tab = open_tab("/")
  expect tab.texts(css(".slip p")) == [
    "Closed B and D to hunt for a ring. Chapel and Brewery went dry. Bakery still had water.",
    "Closed A and B for the hard frost. Chapel went dry. Bakery still had water.",
  ]
}

test "a note can have three handles, or no house that kept its water" {
  notes = open_tab("/?size=city&no=2").texts(css(".slip p"))
  expect notes[1] == "Closed D and J for the inspector. Brewery and Chapel went dry."
  expect notes[4]
    == "Closed C, E and H to stop the knocking. Manor went dry. Forge and Dairy still had water."
}

test "the selected note's houses are tagged, and a tag is ticked while the map agrees" {
  tab = open_tab("/")
  expect tab.texts(css(".bakery .tag")) == ["wet ✓"]
    and tab.texts(css(".chapel .tag")) == ["make dry"]
  expect tab.texts(css(".brewery .tag")) == ["make dry"] and tab.count(css(".school .tag")) == 0
  close_valves(tab, [2, 3])
  expect tab.texts(css(".tag")) == ["keep wet", "dry ✓", "make dry"]
  tab.click("Note 2")
  expect tab.texts(css(".tag")) == ["wet ✓", "make dry"] and closed_valves(tab).is_empty()
}

test "the map says what's wrong with a closure, and none of those is jotted down" {
  tab = open_tab("/")
  expect words_under_map(tab)
    == "Note 1. This note closed 2 handles. Close 2 valves on the map to match the tags on the houses."
  close_valves(tab, [3])
  expect words_under_map(tab) == "Note 1. This note closed 2 handles. Close 1 more."
  close_valves(tab, [1])
  expect words_under_map(tab) == "Note 1. Not that way: the Brewery still has water."

  // This dries the right houses, but with one valve too many.
  close_valves(tab, [4])
  expect words_under_map(tab)
    == "Note 1. This note closed 2 handles. You have 3 valves closed, so open some."
  tab.click("Open all")
  close_valves(tab, [2, 4])
  expect words_under_map(tab) == "Note 1. Not that way: the Bakery has gone dry."
  expect ways(tab, 1) == ["?"] and tab.count(css(".explained")) == 0
}

test "each way to explain a note is jotted down once, and can be replayed" {
  tab = open_tab("/")
  tab.click("Note 2")
  close_valves(tab, [4, 1, 1, 1])
  expect words_under_map(tab) == "Note 2. Closing 1 and 4 would explain it. Find 1 more way."
  expect ways(tab, 2) == ["1 + 4", "?"] and ways(tab, 1) == ["?"]
  expect tab.count(css(".explained")) == 1

  close_valves(tab, [4, 3])
  expect ways(tab, 2) == ["1 + 3", "1 + 4"]
  expect words_under_map(tab)
    .ends_with("There's no way left to find, so cross out what A and B can't be.")

  tab.click("Note 1")
  tab.click("Close 1 + 4 for note 2")
  expect closed_valves(tab) == ["1", "4"]
    and words_under_map(tab).starts_with("Note 2. Closing 1 and 4")
}

test "with no note selected, the map just says who's dry" {
  tab = open_tab("/")
  tab.click("Note 1")
  expect words_under_map(tab) == "Every house has water." and tab.count(css(".tag")) == 0
  close_valves(tab, [3, 4])
  expect words_under_map(tab) == "The Brewery is dry."
  close_valves(tab, [1])
  expect words_under_map(tab) == "The School, Chapel and Brewery are dry."
}

// In City No. 2, note 5 closed three handles. The Manor went dry, and the Forge and the Dairy
// didn't.
test "the map counts down the valves of a note that has three handles" {
  set_time_limit(2m)
  tab = open_tab("/?size=city&no=2")
  tab.click("Note 5")
  close_valves(tab, [6])
  expect words_under_map(tab) == "Note 5. This note closed 3 handles. Close 2 more."
  close_valves(tab, [2, 8])
  expect words_under_map(tab) == "Note 5. Not that way: the Forge has gone dry."
  close_valves(tab, [8, 1])
  expect words_under_map(tab) == "Note 5. Not that way: the Manor still has water."
  close_valves(tab, [1, 4])
  expect words_under_map(tab) == "Note 5. Closing 2, 4 and 6 would explain it. Find 1 more way."
  expect ways(tab, 5) == ["2 + 4 + 6", "?"]
}

test "the advice to cross out goes once a note is settled, and comes back with Undo" {
  set_time_limit(2m)
  tab = open_tab("/?size=city&no=4711")
  find_ways(tab, 4, ["3 + 4 + 7", "3 + 4 + 9", "3 + 4 + 10"])
  words = "Note 4. Closing 3, 4 and 10 would explain it. There's no way left to find"
  expect words_under_map(tab) == "{words}, so cross out what A, D and F can't be."
  tab.click(settle_button)
  expect words_under_map(tab) == "{words}."
  tab.click("Undo")
  expect words_under_map(tab) == "{words}, so cross out what A, D and F can't be."
}

test "the advice to cross out goes with Cross off, and comes back when a strike gives more to cross" {
  tab = open_hamlet(note_2: ["1 + 3", "1 + 4"])
  tab.click("Cross off 4")
  expect words_under_map(tab).ends_with("There's no way left to find.")
  strike(tab, 2, "1 + 4")
  expect tab.is_visible("Cross off 4")
    and words_under_map(tab).ends_with("so cross out what A and B can't be.")
}

type Place = Int where 1 <= it <= 4
type Step = square(Place, Place) | close(Place) | strike(Place) | cross_off(Place) | settle | undo
type Steps = List<Step> where it.size <= 12

fn click_if_offered(tab: BrowserTab, target: Str) {
  if tab.is_visible(target) and tab.is_enabled(target) { tab.click(target) }
}

test "the map advises crossing out just while the explained note's button has a count" (
  steps: Steps,
) {
  set_time_limit(2m)
  tab = open_tab("/")
  found = [(1, "1 + 4"), (2, "1 + 3"), (2, "1 + 4")]
  for (note, way) in found { find_ways(tab, note, [way]) }

  for step in steps {
    match step {
      :square(row, valve) => tab.click(square("{"ABCD"[row - 1..row]}{valve}"))
      :close(at) => tab.click("Close {found[at % 3].1} for note {found[at % 3].0}")
      :strike(at) => click_if_offered(tab, "Strike {found[at % 3].1} for note {found[at % 3].0}")
      :cross_off(at) => click_if_offered(tab, cross_off_button(at % 2 + 1))
      :settle => click_if_offered(tab, settle_button)
      :undo => click_if_offered(tab, "Undo")
    }

    // Only a win leaves no note picked.
    [button] = tab.texts(css(".selected .cross-off")) else return
    expect words_under_map(tab).contains("cross out") == (button != "Cross off")
    expect words_under_map(tab).ends_with("There's no way left to find.") == (button == "Cross off")
  }
}

test "picking a note jots down the way that its matches close, and Undo takes back only a match" {
  tab = open_tab("/")
  tick(tab, "A3 B1")
  tab.click("Note 2")
  expect closed_valves(tab) == ["1", "3"] and ways(tab, 2) == ["1 + 3", "?"]
  expect words_under_map(tab) == "Note 2. Closing 1 and 3 would explain it. Find 1 more way."

  tab.click("Undo")
  expect rows(tab) == ["··✓·", "__·_", "__·_", "__·_"]
  expect closed_valves(tab) == ["1", "3"] and ways(tab, 2) == ["1 + 3", "?"]
}

test "the map speaks of one handle and one valve for a note that closed just one" {
  tab = open_tab("/?size=village&no=9")
  expect words_under_map(tab)
    == "Note 1. This note closed 1 handle. Close 1 valve on the map to match the tags on the houses."
  close_valves(tab, [1, 2])
  expect words_under_map(tab)
    == "Note 1. This note closed 1 handle. You have 2 valves closed, so open some."
}
