// Plays from what a player has: the map as Chromium draws it, and the words of the notes.
import test_tabs { BoundingBox, BrowserTab, css, open_tab }
import ./helpers/page { close_valves, dry_houses, tick, ways }
import ./helpers/reading { handle_called, items_in, valve_called }
import ./helpers/slow_model { answers, explains_slowly, reaches_reservoir }
import ./level { Level }
import ./network { Junction, Network, Pipe, Valve }
import ./note { Note }
import ./town { Town }

with test_tabs

// Its junctions are the houses, in the order of their names, then the reservoir, then the joints.
data DrawnMap { network: Network, names: List<Text> }

fn grown(box: BoundingBox, by: F64) -> BoundingBox {
  BoundingBox {
    x: box.x - by,
    y: box.y - by,
    width: box.width + 2.0 * by,
    height: box.height + 2.0 * by,
  }
}

fn middle(box: BoundingBox) -> BoundingBox {
  BoundingBox { x: box.x + box.width / 2.0, y: box.y + box.height / 2.0, width: 1.0, height: 1.0 }
}

fn touching(box: BoundingBox, others: [BoundingBox]) -> List<Int> {
  List.filled_by(others.size, at => at).filter(at => box.overlaps(others[at]))
}

// A pipe joins the two things that it touches, and a valve is on the pipe that's under its middle.
fn read_map(tab: BrowserTab) -> DrawnMap {
  plates = tab.bounding_boxes(css(".house > .plate"))
  junctions = plates + [tab.bounding_box(css(".lake"))] + tab.bounding_boxes(css(".joint"))

  // A line's box leaves out its stroke, which is at least 4 pixels wide.
  casings = tab.bounding_boxes(css(".casing")).map(box => grown(box, 2.0))

  var pipes = casings.map(casing => {
    [from, to] = touching(casing, junctions) else panic("a pipe doesn't join just two things")
    Pipe { from, to }
  })

  numbers = tab.texts(css(".valve text"))
  for at, dial in tab.bounding_boxes(css(".valve .dial")) {
    [under] =
      touching(middle(dial), casings) else panic("valve {numbers[at]} isn't on just one pipe")
    expect pipes[under].valve is none and touching(dial, plates).is_empty()
    pipes[under].valve = valve_called(numbers[at])
  }

  DrawnMap {
    names: tab.texts(css(".house > text")),
    network: Network {
      junction_count: junctions.size,
      valve_count: numbers.size,
      reservoir: plates.size,
      houses: List.filled_by(plates.size, house => house),
      pipes,
    },
  }
}

fn DrawnMap.houses_in(self, list: Str) -> List<Junction> {
  items_in(list).map(name => @names.find(name) else panic("the map has no {name}"))
}

fn DrawnMap.dry_names(self, closed: [Valve]) -> List<Text> {
  @network.houses
    .filter(house => not reaches_reservoir(@network, closed, house))
    .map(house => @names[house])
}

// Reads a note such as "Closed A, B and C by mistake. Inn and Mill went dry. Forge still had
// water."
fn DrawnMap.read_note(self, text: Str) -> Note {
  sentences = text[..text.size - 1].split_text(". ")
  words = sentences[0].replace(",", "").split(' ').list()
  expect words[0] == "Closed" and sentences.size <= 3

  dry = sentences[1].strip_suffix(" went dry") else panic("can't read {text}")
  wet = sentences.get(2)
    .map(it => it.strip_suffix(" still had water") else panic("can't read {text}"))
  Note {
    handles: words.filter(word => word.size == 1 and word != "a").map(handle_called),
    dry: @houses_in(dry),
    wet: if wet is some(list) { @houses_in(list) } else { [] },
  }
}

fn every_closure(valves: Int) -> List<List<Valve>> {
  all = List.filled_by(valves, valve => valve)
  List.filled_by(1 << valves, bits => all.filter(valve => ((bits >> valve) & 1) == 1))
}

test "a puzzle can be solved from the drawn map and the notes' words alone" {
  set_time_limit(3m)
  (size, number) = each(("village", 4), ("town", 9), ("city", 2), ("city", 999_999))
  tab = open_tab("/?size={size}&no={number}")
  drawn = read_map(tab)
  notes = tab.texts(css(".slip p")).map(text => drawn.read_note(text))
  letters = tab.texts(css(".handle .chalk"))
  [wiring] = answers(drawn.network, notes, []) else panic("what's shown hasn't just one answer")

  unnamed = letters.filter(letter => not notes.any(note => note.handles.has(handle_called(letter))))
  expect unnamed.size == 1 and tab.texts(css(".handle:has(.cobweb) .chalk")) == unnamed

  // Each note has a question mark for each way, and what really happened takes the place of one.
  tab.click("Note 1")
  for at, note in notes {
    way_count = every_closure(letters.size).count(
      closed => closed.size == note.handles.size and explains_slowly(note, drawn.network, closed)
    )

    expect ways(tab, at + 1) == List<Text>.filled(way_count, "?")
    closed = note.handles.map(handle => wiring[handle])
    tab.click("Note {at + 1}")
    close_valves(tab, closed.map(valve => valve + 1))
    expect dry_houses(tab) == drawn.dry_names(closed)
    found = closed.sorted().map(valve => "{valve + 1}").join(" + ")
    expect ways(tab, at + 1) == [found] + List<Text>.filled(way_count - 1, "?")
  }

  tick(tab, letters.map(letter => "{letter}{wiring[handle_called(letter)] + 1}").join(" "))
  expect tab.is_visible("All labeled")
}

// The test sets each puzzle natively, so this also shows that a browser sets the ones that are
// pinned.
test "the page draws each valve on its own pipe and words each note rightly, on a laptop or a phone" {
  set_time_limit(3m)
  level = each(Level.hamlet, Level.village, Level.town, Level.city)
  tab = open_tab("/")
  for number in [1, 2, 3, 4, 5, 6, 990_026, 999_999] {
    town = Town(level, number)
    network = town.puzzle.network
    tab.resize(if number % 2 == 0 { 1280 } else { 360 }, 800)
    tab.visit("/?size={level.name}&no={number}")
    drawn = read_map(tab)
    expect drawn.network.valve_count == level.valves
      and drawn.network.pipes.size == network.pipes.size

    for closed in every_closure(level.valves) {
      flow = network.flow(closed)
      dry = network.houses.filter(house => not flow.has_water(house))
      expect drawn.dry_names(closed) == dry.map(house => town.building_at(house).title())
    }

    notes = tab.texts(css(".slip p")).map(text => drawn.read_note(text)).map(note => Note {
      ..note,
      dry: note.dry.map(house => network.houses[house]),
      wet: note.wet.map(house => network.houses[house]),
    })

    expect notes == town.puzzle.notes
  }
}
