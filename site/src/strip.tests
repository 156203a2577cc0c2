// The words under the map. The strip's first button is tested in settling.tests.
import test_tabs { BrowserTab, css, open_tab }
import ./helpers/hamlet { open_hamlet }
import ./helpers/page {
  close_valves, cross_off_button, find_ways, settle_button, square, strike, ways, words_under_map,
}

with test_tabs

test "the map says what's wrong with a closure, and none of those is jotted down" {
  tab = open_tab("/")
  expect words_under_map(tab)
    == "Note 1. This note closed 2 handles. Close 2 valves on the map to match the tags on the houses."
  close_valves(tab, [3])
  expect words_under_map(tab) == "Note 1. This note closed 2 handles. Close 1 more."
  close_valves(tab, [1])
  expect words_under_map(tab) == "Note 1. Not that way: the Brewery still has water."

  // This dries the right houses, but with one valve too many.
  close_valves(tab, [4])
  expect words_under_map(tab)
    == "Note 1. This note closed 2 handles. You have 3 valves closed, so open some."
  tab.click("Open all")
  close_valves(tab, [2, 4])
  expect words_under_map(tab) == "Note 1. Not that way: the Bakery has gone dry."
  expect ways(tab, 1) == ["?"] and tab.count(css(".explained")) == 0
}

test "with no note selected, the map just says who's dry" {
  tab = open_tab("/")
  tab.click("Note 1")
  expect words_under_map(tab) == "Every house has water." and tab.count(css(".tag")) == 0
  close_valves(tab, [3, 4])
  expect words_under_map(tab) == "The Brewery is dry."
  close_valves(tab, [1])
  expect words_under_map(tab) == "The School, Chapel and Brewery are dry."
}

test "the map speaks of one handle and one valve for a note that closed just one" {
  tab = open_tab("/?size=village&no=9")
  expect words_under_map(tab)
    == "Note 1. This note closed 1 handle. Close 1 valve on the map to match the tags on the houses."
  close_valves(tab, [1, 2])
  expect words_under_map(tab)
    == "Note 1. This note closed 1 handle. You have 2 valves closed, so open some."
}

// In City No. 2, note 5 closed three handles. The Manor went dry, and the Forge and the Dairy
// didn't.
test "the map counts down the valves of a note that has three handles" {
  set_time_limit(2m)
  tab = open_tab("/?size=city&no=2")
  tab.click("Note 5")
  close_valves(tab, [6])
  expect words_under_map(tab) == "Note 5. This note closed 3 handles. Close 2 more."
  close_valves(tab, [2, 8])
  expect words_under_map(tab) == "Note 5. Not that way: the Forge has gone dry."
  close_valves(tab, [8, 1])
  expect words_under_map(tab) == "Note 5. Not that way: the Manor still has water."
  close_valves(tab, [1, 4])
  expect words_under_map(tab) == "Note 5. Closing 2, 4 and 6 would explain it. Find 1 more way."
  expect ways(tab, 5) == ["2 + 4 + 6", "?"]
}

test "the advice to cross out goes once a note is settled, and comes back with Undo" {
  set_time_limit(2m)
  tab = open_tab("/?size=city&no=4711")
  find_ways(tab, 4, ["3 + 4 + 7", "3 + 4 + 9", "3 + 4 + 10"])
  words = "Note 4. Closing 3, 4 and 10 would explain it. There's no way left to find"
  expect words_under_map(tab) == "{words}, so cross out what A, D and F can't be."
  tab.click(settle_button)
  expect words_under_map(tab) == "{words}."
  tab.click("Undo")
  expect words_under_map(tab) == "{words}, so cross out what A, D and F can't be."
}

test "the advice to cross out goes with Cross off, and comes back when a strike gives more to cross" {
  tab = open_hamlet(note_2: ["1 + 3", "1 + 4"])
  tab.click("Cross off 4")
  expect words_under_map(tab).ends_with("There's no way left to find.")
  strike(tab, 2, "1 + 4")
  expect tab.is_visible("Cross off 4")
    and words_under_map(tab).ends_with("so cross out what A and B can't be.")
}

type Place = Int where 1 <= it <= 4
type Step = square(Place, Place) | close(Place) | strike(Place) | cross_off(Place) | settle | undo
type Steps = List<Step> where it.size <= 12

fn click_if_offered(tab: BrowserTab, target: Str) {
  if tab.is_visible(target) and tab.is_enabled(target) { tab.click(target) }
}

test "the map advises crossing out just while the explained note's button has a count" (
  steps: Steps,
) {
  set_time_limit(2m)
  tab = open_tab("/")
  found = [(1, "1 + 4"), (2, "1 + 3"), (2, "1 + 4")]
  for (note, way) in found { find_ways(tab, note, [way]) }

  for step in steps {
    match step {
      :square(row, valve) => tab.click(square("{"ABCD"[row - 1..row]}{valve}"))
      :close(at) => tab.click("Close {found[at % 3].1} for note {found[at % 3].0}")
      :strike(at) => click_if_offered(tab, "Strike {found[at % 3].1} for note {found[at % 3].0}")
      :cross_off(at) => click_if_offered(tab, cross_off_button(at % 2 + 1))
      :settle => click_if_offered(tab, settle_button)
      :undo => click_if_offered(tab, "Undo")
    }

    // Only a win leaves no note picked.
    [button] = tab.texts(css(".selected .cross-off")) else return
    expect words_under_map(tab).contains("cross out") == (button != "Cross off")
    expect words_under_map(tab).ends_with("There's no way left to find.") == (button == "Cross off")
  }
}
