// Makes puzzles. It draws networks and notes at random, and `Puzzle.checked` has the last word.
import random { Rng }
import ./deduction { Clue, deduce }
import ./layout { lay_network }
import ./level { Level, note_style }
import ./network { Network, Valve }
import ./note { Note, arrangements }
import ./puzzle { Puzzle }
import ./sheet { Handle, Sheet }
import ./survey { Closure, has_twin_valves, survey, ways_to_explain }

// A network that this many drafts of notes don't settle is given up.
const most_drafts = 300

// A level and a number always give the same puzzle, which links and saved sheets rely on.
pub fn set_puzzle(level: Level, number: Int) -> Puzzle {
  // Notes are written only for a network that has been found to have no twin valves.
  claim before Plan.write_notes(plan, _) {
    last has_twin_valves(plan.network, plan.closures) returned false
  }

  var rng = random.stream(number, Int(level))
  loop {
    network = lay_network(level, edit rng) else continue
    if try_puzzle(level, network, edit rng) is some(puzzle) { return puzzle }
  }
}

fn try_puzzle(level: Level, network: Network, edit rng: Rng) -> Puzzle? {
  closures = survey(network, note_style(level).most_handles)
  if has_twin_valves(network, closures) { return none }

  var wiring = List.filled_by(level.valves, valve => valve)
  rng.shuffle(edit wiring)
  untouched = rng.below(level.valves)

  plan = Plan { level, network, closures, wiring, untouched }
  var entries = try plan.write_notes(edit rng)
  drop_spare_notes(edit entries, level.valves)

  // The simplest notes come first, so there's a place to start.
  entries.sort_by(entry => (entry.note.handles.size, entry.clue.choices.size))
  Puzzle.checked(network, entries.map(entry => entry.note), wiring, untouched)
}

// What's settled before any note is written.
type Plan {
  level: Level,
  network: Network,
  closures: List<Closure>,
  wiring: List<Valve>,
  untouched: Handle,
}
  // So the test for twin valves was made on what the water really does.
  claim every closure in @closures { closure.is_true_of(@network) }

data Entry { note: Note, clue: Clue }

// Keeps each draft that takes the solver further, until it has filled its sheet.
fn Plan.write_notes(self, edit rng: Rng) -> List<Entry>? {
  events = @closures.filter(closure => @is_worth_a_note(closure))
  style = note_style(@level)
  var entries = List<Entry>(), sheet = Sheet(@level.valves)
  for _ in 0..most_drafts {
    note = @draft_note(try rng.choice(events), edit rng)
    ways = ways_to_explain(note, @closures)
    if not style.fewest_ways <= ways.size <= style.most_ways { continue }
    if entries.any(entry => entry.note.handles == note.handles) { continue }

    entries.push(Entry { note, clue: quick_clue(note, ways) })
    before = copy sheet
    deduce(entries.map(entry => entry.clue), edit sheet)
    if sheet.is_full() { return entries }
    if sheet == before { entries.pop() }
  }

  none
}

// Puts each way in every order. That spares running the water again for a note that may be dropped.
fn quick_clue(note: Note, ways: [List<Valve>]) -> Clue {
  orders = arrangements(note.handles.size, note.handles.size)
  choices = ways.flat_map(way => orders.map(order => order.map(at => way[at])))
  Clue { handles: note.handles, choices }
}

// Somebody lost their water, and the untouched handle had no part in it.
fn Plan.is_worth_a_note(self, closure: Closure) -> Bool {
  not closure.valves.has(@wiring[@untouched])
    and @network.houses.any(house => not closure.flow.has_water(house))
}

// Names one or two of the houses that went dry, and one or two that didn't, if there are any.
fn Plan.draft_note(self, event: Closure, edit rng: Rng) -> Note {
  dry = @network.houses.filter(house => not event.flow.has_water(house))
  wet = @network.houses.filter(house => event.flow.has_water(house))
  Note {
    handles: event.valves.filter_map(valve => @wiring.find(valve)).sorted(),
    dry: pick_a_few(dry, edit rng),
    wet: pick_a_few(wet, edit rng),
  }
}

fn pick_a_few(houses: [Int], edit rng: Rng) -> List<Int> {
  count = min(houses.size, 1 + rng.below(2))
  rng.sample(houses, count).sorted()
}

// A later note can make an earlier one needless.
fn drop_spare_notes(edit entries: List<Entry>, size: Size) {
  for at in reverse 0..entries.size {
    spare = entries.remove(at)
    var sheet = Sheet(size)
    deduce(entries.map(entry => entry.clue), edit sheet)
    if not sheet.is_full() { entries.insert(at, spare) }
  }
}
