import test_tabs { css, open_tab }
import ./helpers/hamlet { hamlet_answer, hamlet_key, save_unheard, solved_save }
import ./helpers/page { close_valves, find_ways, rows, rub_out, square, tick, ways }

with test_tabs

test "marks and the ways that were found outlast a reload" {
  tab = open_tab("/")
  close_valves(tab, [1, 4])
  tick(tab, "A3")
  tab.click(square("B2"))
  tab.reload()
  expect rows(tab) == ["··✓·", "_✕·_", "__·_", "__·_"] and ways(tab, 1) == ["1 + 4"]
}

test "each puzzle has a sheet of its own" {
  tab = open_tab("/")
  tab.click(square("A1"))
  tab.click("Next number")
  expect rows(tab)[0] == "____"
}

test "finding a way again saves nothing more" {
  tab = open_tab("/")
  close_valves(tab, [1, 4])
  saved = tab.stored(:local, hamlet_key)
  close_valves(tab, [4, 4])
  expect saved is not none and tab.stored(:local, hamlet_key) == saved
}

test "two tabs share a sheet, and neither undoes the other's marks" {
  first = open_tab("/")
  second = open_tab("/")
  first.click(square("A1"))
  first.click("Hint")
  second.click(square("A2"))
  expect rows(first)[0] == "✕✕__" and rows(second)[0] == "✕✕__"
  expect first.is_disabled("Undo") and first.is_visible("Hint")

  second.click("Undo")
  expect rows(first)[0] == "✕___"
}

test "saved work that doesn't fit the puzzle is set aside" {
  tab = open_tab("/")
  saved = each(
    "nonsense",
    `{"sheet":{"rows":[{"ticked":0}]}}`,
    `{"sheet":{"rows":[{"ticked":4},{},{},{}]}}`,
    `{"sheet":{"rows":[{},{},{},{}]},"findings":[{"note":0,"valves":[0,1]},{"note":9,"valves":[]}]}`,
    `{"sheet":{"rows":[{"crossed":[0]},{},{},{}]},"strikes":[{"note":0,"valves":[0,3]}]}`,
  )

  tab.store(:local, hamlet_key, saved)
  tab.reload()
  expect rows(tab) == ["____", "____", "____", "____"] and ways(tab, 1) == ["?"]
  tick(tab, "A3")
  expect rows(tab)[0] == "··✓·"
}

test "a hint is given even if the saved count of hints can go no higher" {
  tab = open_tab("/")
  saved = `{"sheet":{"rows":[{},{},{},{}]},"hints_taken":72057594037927936}`
  tab.store(:local, hamlet_key, saved)
  tab.click("Hint")
  expect tab.is_visible("Tell me more")
}

test "a puzzle can be played when nothing can be saved" {
  tab = open_tab("/")
  tab.set_storage_full(true)
  tick(tab, hamlet_answer)
  expect tab.count(css(".wall.solved")) == 1
}

test "a tab that hasn't heard of another's marks doesn't rub them out" {
  tab = open_tab("/")
  tab.click(square("A1"))
  newer = `{"sheet":{"rows":[{"crossed":[0,1]},{"ticked":0},{},{}]}}`
  save_unheard(tab, newer)

  (target, last_row) = each((square("D2"), "·✕__"), ("Undo", "·___"))
  tab.click(target)
  expect rows(tab) == ["✕✕__", "✓···", "·___", last_row]
}

test "a tab that hasn't heard of another's win doesn't spoil the solved grid" {
  tab = open_tab("/")
  save_unheard(tab, solved_save())
  tab.click(square("A3"))
  expect rows(tab)[0] == "··✓·" and tab.is_visible("All labeled")
}

test "a tab that hasn't heard of another's marks gets a hint about those marks" {
  tab = open_tab("/")
  wrong = `{"sheet":{"rows":[{"ticked":0},{},{},{}]}}`
  save_unheard(tab, wrong)
  tab.click("Hint")
  expect tab.is_visible("One of your marks is wrong.")
}

test "Undo and a hint outlast what another tab does, unless that changes the grid" {
  first = open_tab("/")
  second = open_tab("/")
  first.click(square("A1"))
  rub_out(first)
  first.click("Hint")
  find_ways(second, 2, ["1 + 4"])
  second.click("Hint")
  expect ways(first, 2) == ["1 + 4", "?"] and first.is_visible("Tell me more")

  first.click("Undo")
  expect rows(first)[0] == "✕___"
}
