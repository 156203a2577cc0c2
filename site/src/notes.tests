import test_tabs { css, open_tab }
import ./helpers/page { close_valves, closed_valves, rows, tick, ways, words_under_map }

with test_tabs

test "the notes say which handles were closed, and what happened" {
  tab = open_tab("/")
  expect tab.texts(css(".slip p")) == [
    "Closed B and D to hunt for a ring. Chapel and Brewery went dry. Bakery still had water.",
    "Closed A and B for the hard frost. Chapel went dry. Bakery still had water.",
  ]
}

test "a note can have three handles, or no house that kept its water" {
  notes = open_tab("/?size=city&no=2").texts(css(".slip p"))
  expect notes[1] == "Closed D and J for the inspector. Brewery and Chapel went dry."
  expect notes[4]
    == "Closed C, E and H to stop the knocking. Manor went dry. Forge and Dairy still had water."
}

test "the selected note's houses are tagged, and a tag is ticked while the map agrees" {
  tab = open_tab("/")
  expect tab.texts(css(".bakery .tag")) == ["wet ✓"]
    and tab.texts(css(".chapel .tag")) == ["make dry"]
  expect tab.texts(css(".brewery .tag")) == ["make dry"] and tab.count(css(".school .tag")) == 0
  close_valves(tab, [2, 3])
  expect tab.texts(css(".tag")) == ["keep wet", "dry ✓", "make dry"]
  tab.click("Note 2")
  expect tab.texts(css(".tag")) == ["wet ✓", "make dry"] and closed_valves(tab).is_empty()
}

test "each way to explain a note is jotted down once, and can be replayed" {
  tab = open_tab("/")
  tab.click("Note 2")
  close_valves(tab, [4, 1, 1, 1])
  expect words_under_map(tab) == "Note 2. Closing 1 and 4 would explain it. Find 1 more way."
  expect ways(tab, 2) == ["1 + 4", "?"] and ways(tab, 1) == ["?"]
  expect tab.count(css(".explained")) == 1

  close_valves(tab, [4, 3])
  expect ways(tab, 2) == ["1 + 3", "1 + 4"]
  expect words_under_map(tab)
    .ends_with("There's no way left to find, so cross out what A and B can't be.")

  tab.click("Note 1")
  tab.click("Close 1 + 4 for note 2")
  expect closed_valves(tab) == ["1", "4"]
    and words_under_map(tab).starts_with("Note 2. Closing 1 and 4")
}

test "picking a note jots down the way that its matches close, and Undo takes back only a match" {
  tab = open_tab("/")
  tick(tab, "A3 B1")
  tab.click("Note 2")
  expect closed_valves(tab) == ["1", "3"] and ways(tab, 2) == ["1 + 3", "?"]
  expect words_under_map(tab) == "Note 2. Closing 1 and 3 would explain it. Find 1 more way."

  tab.click("Undo")
  expect rows(tab) == ["··✓·", "__·_", "__·_", "__·_"]
  expect closed_valves(tab) == ["1", "3"] and ways(tab, 2) == ["1 + 3", "?"]
}
