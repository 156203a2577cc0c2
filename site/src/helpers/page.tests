// How the page tests press the page's controls and read what it shows. Valves and notes go by the
// numbers that a player sees, which start at 1.
import test_tabs { BrowserTab, css }
import ./reading { way_called }

// The grid

// A square by its name, such as "A3".
pub fn square(name: Str) -> Text {
  css("[aria-label^='Handle {name[..1]}, valve {name[1..]}:']")
}

// Matches each of these squares, as in "A3 B1".
pub fn tick(tab: BrowserTab, names: Str) {
  for name in names.split(' ') { tab.right_click(square(name)) }
}

// Presses Clear on an unsolved grid, and says yes.
pub fn rub_out(tab: BrowserTab) {
  for button in ["Clear", "Rub them out"] { tab.click(button) }
}

// The grid's rows, with "_" for an open square.
pub fn rows(tab: BrowserTab) -> List<Text> {
  symbols = tab.texts(css(".square")).map(symbol => if symbol == "" { "_" } else { symbol })
  size = tab.count(css("tbody tr"))
  List.filled_by(size, row => symbols[row * size..(row + 1) * size].join(""))
}

// The map

// Clicks each valve, so one that's closed already is opened.
pub fn close_valves(tab: BrowserTab, valves: [Int]) {
  for valve in valves { tab.click("Valve {valve}") }
}

pub fn closed_valves(tab: BrowserTab) -> List<Text> { tab.texts(css(".valve[aria-pressed=true]")) }

pub fn dry_houses(tab: BrowserTab) -> List<Text> { tab.texts(css(".house.dry > text")) }

pub fn words_under_map(tab: BrowserTab) -> Text { tab.texts(css(".strip p")).join("") }

pub const settle_button = "That's what happened"

// The notes

// The picked note's title, such as "Note 1", or "" if none is picked.
pub fn picked_note(tab: BrowserTab) -> Text { tab.texts(css(".selected header button")).join(", ") }

pub fn ways(tab: BrowserTab, note_number: Int) -> List<Text> {
  tab.texts(css(".slip:nth-child({note_number}) .way"))
}

pub fn struck(tab: BrowserTab, note_number: Int) -> List<Text> {
  tab.texts(css(".slip:nth-child({note_number}) .struck .way"))
}

pub fn cross_off_button(note_number: Int) -> Text {
  css(".slip:nth-child({note_number}) .cross-off")
}

// Strikes a way through, or puts it back.
pub fn strike(tab: BrowserTab, note_number: Int, way: Str) {
  tab.click("Strike {way} for note {note_number}")
}

// Picks the note, and closes the valves of each of these ways in turn.
pub fn find_ways(tab: BrowserTab, note_number: Int, found: [Text]) {
  if tab.attribute("Note {note_number}", "aria-pressed") != "true" {
    tab.click("Note {note_number}")
  }

  for way in found {
    if tab.is_enabled("Open all") { tab.click("Open all") }
    close_valves(tab, way_called(way).map(valve => valve + 1))
  }
}

// The foreman

pub fn foreman_says(tab: BrowserTab) -> Text { tab.texts(css(".foreman p")).join("") }

// Asks for a hint, and follows it.
pub fn take_hint(tab: BrowserTab) {
  for button in ["Hint", "Tell me more"] { tab.click(button) }
  tab.click(if tab.is_visible("Show me") { "Show me" } else { "Mark it for me" })
}
