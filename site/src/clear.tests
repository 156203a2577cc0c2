// The question that Clear asks.
import test_tabs { BrowserTab, css, open_tab }
import ./helpers/hamlet { hamlet_answer, hamlet_key, open_hamlet, save_unheard }
import ./helpers/page { rows, rub_out, square, tick, ways }

with test_tabs

const question = "Rub out all your marks?"

fn is_matched(tab: BrowserTab, name: Str) -> Bool { tab.texts(square(name)) == ["✓"] }

test "Clear asks first, Escape keeps the marks, and rubbing them out is one step of Undo" {
  tab = open_tab("/?size=city&no=4711")
  tick(tab, "A3 B7")
  tab.click("Undo")
  tab.click("Clear")
  expect tab.is_visible(question) and tab.is_focused("Keep them")
  tab.press("ctrl+z")
  expect tab.is_visible(question)

  tab.press("escape")
  expect not tab.is_visible(question) and tab.is_focused("Clear")
  expect is_matched(tab, "A3") and tab.is_visible("1 of 10 matched")
  tab.click("Redo")
  expect is_matched(tab, "B7")

  rub_out(tab)
  expect tab.is_visible("0 of 10 matched") and not tab.is_visible(question)
  if each(true, false) { tab.click("Undo") } else { tab.press("ctrl+z") }
  expect is_matched(tab, "A3") and is_matched(tab, "B7")
}

// Leaves a grid that has something to undo and to redo, and a hint that's spelled out.
fn open_busy_tab() -> BrowserTab {
  tab = open_hamlet(note_1: ["1 + 4"])
  for target in [square("A1"), square("A4"), "Undo", "Hint", "Tell me more"] { tab.click(target) }
  tab
}

test "Keep them changes nothing, and the keyboard goes back to Clear" {
  tab = open_busy_tab()
  (screen, saved) = (tab.screen(), tab.stored(:local, hamlet_key))
  tab.press_in("Clear", "enter")
  answer = each("click", "enter", "escape")
  if answer == "click" { tab.click("Keep them") } else { tab.press(answer) }

  expect tab.screen() == screen
    and tab.stored(:local, hamlet_key) == saved
    and tab.is_focused("Clear")
  tab.click("Redo")
  expect rows(tab)[0] == "✕__✕"
  for _ in 0..2 { tab.click("Undo") }
  expect rows(tab)[0] == "____"
}

fn press_every_key(tab: BrowserTab) {
  saved = tab.stored(:local, hamlet_key)
  for name in ["ctrl+z", "ctrl+shift+z", "x", "m", "backspace"] {
    tab.press(name)
    expect tab.stored(:local, hamlet_key) == saved
  }
}

test "while Clear is asking, no key or click changes the grid, wherever the keyboard is" {
  set_time_limit(2m)
  tab = open_busy_tab()
  saved = tab.stored(:local, hamlet_key)
  behind = [square("D4"), "Undo", "Redo", "Mark it for me"].map(it => tab.bounding_box(it))
  tab.click("Clear")

  // Tab goes round both buttons, and out of the page.
  for _ in 0..4 {
    press_every_key(tab)
    tab.press("tab")
  }

  // The dialog's backdrop covers the whole window.
  dialog = tab.bounding_box(css("dialog"))
  for box in behind {
    tab.point_at(css("dialog"), box.x + 5.0 - dialog.x, box.y + 5.0 - dialog.y)
    tab.pointer_down()
    tab.pointer_up()
    press_every_key(tab)
  }

  expect tab.is_visible(question) and tab.stored(:local, hamlet_key) == saved
}

test "leaving the puzzle while Clear is asking keeps the marks" {
  tab = open_tab("/?size=hamlet&no=2")
  tick(tab, "A1")
  tab.click("Previous number")
  tick(tab, "B2")
  tab.click("Clear")
  tab.back()
  expect tab.count(css("dialog")) == 0 and is_matched(tab, "A1")
  tab.forward()
  expect tab.count(css("dialog")) == 0 and is_matched(tab, "B2")
}

test "a solved grid clears at once, but one that's full and wrong is asked about" {
  tab = open_tab("/")
  (matches, is_solved) = each((hamlet_answer, true), ("A2 B1 C3 D4", false))
  tick(tab, matches)
  tab.click("Clear")
  expect tab.is_visible(question) != is_solved
  expect tab.is_visible(if is_solved { "0 of 4 matched" } else { "4 of 4 matched" })
}

test "Clear asks about a grid that has been solved before, and started again" {
  tab = open_tab("/")
  tick(tab, hamlet_answer)
  tab.click("Clear")
  tab.click(square("A1"))
  tab.click("Clear")
  expect tab.is_visible("No. 1 ✓") and tab.is_visible(question) and rows(tab)[0] == "✕___"
}

test "Clear asks about a grid that only looks solved, since another tab has started it again" {
  tab = open_tab("/")
  tick(tab, hamlet_answer)
  save_unheard(tab, `{"sheet":{"rows":[{"crossed":[0]},{},{},{}]}}`)
  tab.click("Clear")
  expect tab.is_visible(question)

  (answer, first_row) = each(("Keep them", "✕___"), ("Rub them out", "____"))
  tab.click(answer)
  expect rows(tab)[0] == first_row
}

test "Rub them out empties the newest grid, if another tab marks or solves it meanwhile" {
  (here, there) = (open_tab("/"), open_tab("/"))
  tick(here, "A3")
  here.click("Clear")
  tick(there, each("B1", "B1 C2 D4"))
  newest = rows(there)
  expect here.is_focused("Keep them")

  here.click("Rub them out")
  expect rows(there) == List<Text>.filled(4, "____")
  here.click("Undo")
  expect rows(there) == newest
}

test "clearing a solved puzzle keeps its ways and its count of hints, and it's counted once" {
  tab = open_tab("/")
  for button in ["Hint", "Tell me more", "Show me"] { tab.click(button) }
  tick(tab, hamlet_answer)
  expect tab.has_text(css(".ending"), "You took 1 hint.")
  tab.click("Clear")
  expect rows(tab) == List<Text>.filled(4, "____") and ways(tab, 1) == ["1 + 4"]

  tab.reload()
  tick(tab, hamlet_answer)
  expect tab.has_text(css(".ending"), "You took 1 hint.")
  expect tab.texts(css(".sizes small"))[0] == "1 solved"
}
