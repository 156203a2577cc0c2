import test_tabs { css, open_tab }
import ./helpers/hamlet { hamlet_key }
import ./helpers/page { close_valves, square, take_hint }
import ./sheet { cell }

type Index = Int where 0 <= it < 4

// Saved text may have been written by hand, so its numbers may be any that their types allow.
test "whatever saved work is read, the puzzle can be played to its end" (
  ticks: List<(Index, Index)>,
  crosses: List<(Index, Valve)>,
  hints_taken: Size,
  findings: List<(Finding, Bool)>,
) with test_tabs {
  set_time_limit(2m)
  var work = Work { sheet: Sheet(4), hints_taken, findings: findings.map(((way, _)) => way) }
  for (way, is_struck) in findings { work.set_struck(way.at, way.valves, is_struck) }
  for (handle, valve) in ticks { work.sheet.mark(cell(handle, valve), :tick) }
  for (handle, valve) in crosses { work.sheet.mark(cell(handle, valve), :cross) }
  expect read_work(json.encode(work), 4) == work

  tab = open_tab("/")
  tab.store(:local, hamlet_key, json.encode(work))
  close_valves(tab, [1, 4])
  if tab.count(css(".foreman")) == 1 { take_hint(tab) }
  for name in ["A3", "B1", "C2", "D4"] { tab.press_in(square(name), "m") }
  expect tab.is_visible("All labeled")
}
