import test_tabs { css, open_tab }
import ./helpers/page {
  close_valves, closed_valves, cross_off_button, dry_houses, rows, settle_button, square, tick,
  ways, words_under_map,
}

with test_tabs

test "the wall shows the note's handles, the untouched one, and the grid's matches" {
  tab = open_tab("/")
  expect tab.texts(css(".noted .chalk")) == ["B", "D"]
  expect tab.texts(css(".handle:has(.cobweb) .chalk")) == ["C"]
  tick(tab, "A2 D1")
  expect tab.texts(css(".handle .label")) == ["2", "?", "?", "1"]
}

test "a handle works the valve that the grid gives it, even if that's wrong" {
  tab = open_tab("/")
  tick(tab, "A2 D1")
  tab.click("Handle A")
  expect closed_valves(tab) == ["2"]
  close_valves(tab, [1])
  expect dry_houses(tab) == ["Bakery"]
  expect tab.texts(css(".handle[aria-pressed=true] .chalk")) == ["A", "D"]
  tab.click("Handle A")
  expect closed_valves(tab) == ["1"]
}

test "a handle with no match explains itself, and closes nothing" {
  tab = open_tab("/")
  tab.click("Handle B")
  expect tab.is_visible(
    "Handle B has no label yet. Match it in your grid, and then you can turn it."
  )
  tab.click("Handle C, never touched")
  expect tab.has_text(css(".toasts"), "Handle C has never been touched")
  expect closed_valves(tab).is_empty()
}

test "the labels turn to brass once the whole grid is right, and then it takes no more marks" {
  tab = open_tab("/")
  tick(tab, "A3 B1 D4")
  expect tab.count(css(".wall.solved")) == 0
  tick(tab, "C2")
  expect tab.count(css(".wall.solved")) == 1
  tab.click(square("A3"))
  expect rows(tab) == ["··✓·", "✓···", "·✓··", "···✓"]
}

test "handles that are matched the wrong way round find their note's way, with nothing to cross" {
  tab = open_tab("/")
  tick(tab, "B4 D1")
  for handle in ["Handle B", "Handle D"] { tab.click(handle) }
  expect closed_valves(tab) == ["1", "4"] and ways(tab, 1) == ["1 + 4"]
  expect tab.texts(css(".slip:nth-child(1) .verdict")) == ["✓ fits grid"]
  expect tab.texts(cross_off_button(1)) == ["Cross off"] and not tab.is_visible(settle_button)
  expect words_under_map(tab).ends_with("There's no way left to find.")
}
