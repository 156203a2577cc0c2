// Most page tests play Hamlet No. 1, which is what "/" opens when nothing is saved.
//
//     Bakery     School ------+
//       |                     |
//       +---------------(1)-Chapel
//      (2)                   (3)
//     Reservoir -(4)- Brewery-+
//
// Note 1 closed B and D, and its one way is 1 + 4. Note 2 closed A and B. Its ways are 1 + 3, which
// is what really happened, and 1 + 4.
import json
import test_tabs { BrowserTab, open_tab }
import ./page { find_ways }
import ./reading { way_called }

pub const hamlet_answer = "A3 B1 C2 D4"
pub const hamlet_key = "work/hamlet/1"

// Finds these ways, in the order given. The last one is left closed, with its note picked.
pub fn open_hamlet(note_1: List<Text> = [], note_2: List<Text> = []) -> BrowserTab {
  tab = open_tab("/")
  if not note_1.is_empty() { find_ways(tab, 1, note_1) }
  if not note_2.is_empty() { find_ways(tab, 2, note_2) }
  tab
}

// Another tab saves this, and the page doesn't hear of it. That happens for a moment after any
// save, and for as long as a tab is frozen.
pub fn save_unheard(tab: BrowserTab, saved: Text) {
  tab.store(:local, hamlet_key, saved, is_heard: false)
}

// What's saved once the puzzle is solved, with these ways found.
pub fn solved_save(note_2: List<Text> = []) -> Text {
  sheet = `{"rows":[{"ticked":2},{"ticked":0},{"ticked":1},{"ticked":3}]}`
  findings = note_2.map(way => json.fill(`{"note":1,"valves":?}`, way_called(way)))
  `{"sheet":` + sheet + `,"findings":[` + findings.join(",") + `]}`
}
