import test_tabs { BrowserTab, css, open_tab, role }

with test_tabs

// The page tests mostly play Hamlet No. 1, whose handles A, B, C and D work valves 3, 1, 2 and 4.
//
//     Bakery     School ------+
//       |                     |
//       +---------------(1)-Chapel
//      (2)                   (3)
//     Reservoir -(4)- Brewery-+
pub fn close_valves(tab: BrowserTab, valves: [Int]) {
  for valve in valves { tab.click("Valve {valve}") }
}

pub fn dry_houses(tab: BrowserTab) -> List<Text> { tab.texts(css(".house.dry > text")) }

pub fn closed_valves(tab: BrowserTab) -> List<Text> { tab.texts(css(".valve[aria-pressed=true]")) }

test "closing valves dries the houses between them, and opening one brings the water back" {
  tab = open_tab("/")
  expect tab.texts(css(".house > text")) == ["Bakery", "School", "Chapel", "Brewery"]
  close_valves(tab, [2])
  expect dry_houses(tab).is_empty()
  close_valves(tab, [3])
  expect dry_houses(tab) == ["Bakery", "School", "Chapel"] and closed_valves(tab) == ["2", "3"]
  expect tab.is_visible(role(:img, "Chapel: dry"))
    and tab.is_visible(role(:img, "Brewery: has water"))
  close_valves(tab, [2])
  expect dry_houses(tab).is_empty() and closed_valves(tab) == ["3"]
}

test "water is drawn up to a closed valve, and runs only in open pipes" {
  tab = open_tab("/")
  expect tab.count(css(".current")) == 9 and tab.count(css(".bore.dry")) == 0

  // Two whole pipes go dry, and so does one half of each pipe that's closed.
  close_valves(tab, [1, 3])
  expect tab.count(css(".current")) == 5 and tab.count(css(".bore.dry")) == 6
}

test "the current runs away from the reservoir" {
  tab = open_tab("/")

  // Pipes are laid rightward and downward, so these are the ones where water runs up or left.
  close_valves(tab, [2])
  expect tab.count(css(".current.backward")) == 6
  close_valves(tab, [2, 4])
  expect tab.count(css(".current.backward")) == 5
}

test "a valve can be worked from the keyboard" {
  tab = open_tab("/")
  tab.press_in("Valve 1", "enter")
  tab.press_in("Valve 4", "space")
  expect closed_valves(tab) == ["1", "4"]
}
