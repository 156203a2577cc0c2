// Plays a puzzle that another tab is saving too, against a plain model of its marks and Undo.
import json
import test_tabs { BrowserTab, open_tab }
import ./helpers/hamlet { hamlet_key }
import ./helpers/page { close_valves, rows, rub_out, settle_button, square, strike, struck }
import ./setter { set_puzzle }
import ./settling { settle }
import ./sheet { Mark, Sheet, cell }
import ./work { Marks, Work, read_work }

with test_tabs

// With so few squares, moves often meet, and the puzzle is never solved.
type Index = Int where 0 <= it < 2

type Move =
  | mark(Index, Index, Mark)
  | strike(Index)
  | settle(Index)
  | clear
  | clear_but_keep
  | undo
  | redo
  | find_way
  | ask_for_hint

// The two ways of note 2, which have been found before the moves begin.
const ways: List<List<Int>> = [[0, 2], [0, 3]]
const way_names: List<Text> = ["1 + 3", "1 + 4"]

// The other tab may move first. This one hears of that before its own move, or else after it.
data Turn { other_move: Move?, is_heard_in_time: Bool, own_move: Move }
type Turns = List<Turn> where it.size <= 8

fn play(tab: BrowserTab, move: Move) {
  match move {
    :mark(handle, valve, mark) => {
      name = "{["A", "B"][handle]}{valve + 1}"
      tab.press_in(square(name), match mark {
        :cross => "x"
        :tick => "m"
        :blank => "backspace"
      })
    }
    :strike(way) => strike(tab, 2, way_names[way])
    :settle(_) => {
      if tab.is_visible(settle_button) { tab.click(settle_button) }
      tab.click("Note 1")
    }
    :clear => if tab.is_enabled("Clear") { rub_out(tab) }
    :clear_but_keep => if tab.is_enabled("Clear") {
      for button in ["Clear", "Keep them"] { tab.click(button) }
    }
    :undo => tab.press_in(square("D4"), "ctrl+z")
    :redo => tab.press_in(square("D4"), "ctrl+shift+z")
    :find_way => {
      close_valves(tab, [1, 4])
      tab.click("Open all")
    }
    :ask_for_hint => {
      tab.click("Hint")
      tab.click("Thanks")
    }
  }
}

// A browser tells a page only of a write that changes something.
fn hear_at_last(tab: BrowserTab) {
  saved = tab.stored(:local, hamlet_key)
  tab.store(:local, hamlet_key, none, is_heard: false)
  tab.store(:local, hamlet_key, saved)
}

// The grid as `rows` reads it from the page.
fn drawn(sheet: Sheet) -> List<Text> {
  List.filled_by(4, handle => {
    List
      .filled_by(4, valve => match sheet.mark_at(cell(handle, valve)) {
        :tick => "✓"
        :cross => "✕"
        :blank => if sheet.is_possible(cell(handle, valve)) { "_" } else { "·" }
      })
      .join("")
  })
}

data Pencil { grid: Sheet = Sheet(4), is_struck: List<Bool> = [false, false] }

fn Pencil.looks_like(self, other: Pencil) -> Bool {
  drawn(@grid) == drawn(other.grid) and @is_struck == other.is_struck
}

// Note 2 closed A and B.
fn Pencil.settle(edit self, way: Index) {
  @is_struck = [way != 0, way != 1]
  for handle in 0..4 {
    for valve in 0..4 {
      at = cell(handle, valve)
      is_open = @grid.mark_at(at) == :blank and @grid.is_possible(at)
      if is_open and (handle < 2) != ways[way].has(valve) { @grid.mark(at, :cross) }
    }
  }
}

// The saved marks, and those that one tab's Undo and Redo would bring back.
data Model { now: Pencil = Pencil {}, undos: List<Pencil> = [], redos: List<Pencil> = [] }

// A press on a way does what its button offered, going by the strikes that were `shown`.
fn Model.play(edit self, move: Move, shown: [Text]) {
  var next = copy @now
  match move {
    :mark(handle, valve, mark) => next.grid.mark(cell(handle, valve), mark)
    :strike(way) => next.is_struck[way] = not shown.has(way_names[way])
    :settle(way) => next.settle(way)
    :clear => next = Pencil {}
    :undo => if @undos.pop() is some(earlier) { return @redos.push(replace(edit @now, earlier)) }
    :redo => if @redos.pop() is some(later) { return @undos.push(replace(edit @now, later)) }
    :clear_but_keep | :find_way | :ask_for_hint => return
  }

  if next.looks_like(@now) { return }
  @undos.push(replace(edit @now, next))
  @redos.clear()
}

// What another tab, which has just been opened, would save after this move.
fn saved_elsewhere(saved: Text?, move: Move) -> Work {
  var work = read_work(saved else "", 4) else Work(4)
  match move {
    :mark(handle, valve, mark) => work.sheet.mark(cell(handle, valve), mark)
    :strike(way) => work.set_struck(1, ways[way], not work.is_struck(1, ways[way]))
    :settle(way) => settle(set_puzzle(:hamlet, 1), edit work, 1, ways[way])
    :clear => work.set_marks(Marks(4))
    :clear_but_keep | :undo | :redo => {}
    :find_way => work.jot_down(0, [0, 3])
    :ask_for_hint => work.count_hint()
  }

  work
}

test "a move changes the newest marks, and Undo takes back only this tab's own" (turns: Turns) {
  set_time_limit(2m)
  tab = open_tab("/")
  var start = Work(4), model = Model {}
  for way in ways { start.jot_down(1, way) }
  tab.store(:local, hamlet_key, json.encode(start))

  for turn in turns {
    // The valves are closed first, since that would bring in the other tab's move.
    if turn.own_move is :settle(way) { tab.click("Close {way_names[way]} for note 2") }

    if turn.other_move is some(move) {
      work = saved_elsewhere(tab.stored(:local, hamlet_key), move)
      tab.store(:local, hamlet_key, json.encode(work), is_heard: turn.is_heard_in_time)
      now = Pencil { grid: work.sheet, is_struck: ways.map(way => work.is_struck(1, way)) }
      if not now.looks_like(model.now) { model = Model { now } }
    }

    is_disabled = match turn.own_move {
      :clear => tab.is_disabled("Clear")
      :settle(_) => not tab.is_visible(settle_button)
      else => false
    }

    shown = struck(tab, 2)
    play(tab, turn.own_move)
    if not is_disabled { model.play(turn.own_move, shown) }

    hear_at_last(tab)
    expect rows(tab) == drawn(model.now.grid)
    expect way_names.map(way => struck(tab, 2).has(way)) == model.now.is_struck
    expect tab.is_enabled("Undo") == not model.undos.is_empty()
    expect tab.is_enabled("Redo") == not model.redos.is_empty()
  }
}
