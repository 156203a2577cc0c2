import test_tabs { BoundingBox, BrowserTab, css, open_tab, role }
import ./helpers/page { close_valves, closed_valves, dry_houses }
import ./helpers/slow_model { reaches_reservoir }
import ./helpers/window { open_in_window }
import ./town { Town }

with test_tabs

test "closing valves dries the houses between them, and opening one brings the water back" {
  tab = open_tab("/")
  expect tab.texts(css(".house > text")) == ["Bakery", "School", "Chapel", "Brewery"]
  close_valves(tab, [2])
  expect dry_houses(tab).is_empty()
  close_valves(tab, [3])
  expect dry_houses(tab) == ["Bakery", "School", "Chapel"] and closed_valves(tab) == ["2", "3"]
  expect tab.is_visible(role(:img, "Chapel: dry"))
    and tab.is_visible(role(:img, "Brewery: has water"))
  close_valves(tab, [2])
  expect dry_houses(tab).is_empty() and closed_valves(tab) == ["3"]
}

test "water is drawn up to a closed valve, and runs only in open pipes" {
  tab = open_tab("/")
  expect tab.count(css(".current")) == 9 and tab.count(css(".bore.dry")) == 0

  // Two whole pipes go dry, and so does one half of each pipe that's closed.
  close_valves(tab, [1, 3])
  expect tab.count(css(".current")) == 5 and tab.count(css(".bore.dry")) == 6
}

test "the current runs away from the reservoir" {
  tab = open_tab("/")

  // Pipes are laid rightward and downward, so these are the ones where water runs up or left.
  close_valves(tab, [2])
  expect tab.count(css(".current.backward")) == 6
  close_valves(tab, [2, 4])
  expect tab.count(css(".current.backward")) == 5
}

test "a valve can be worked from the keyboard" {
  tab = open_tab("/")
  tab.press_in("Valve 1", "enter")
  tab.press_in("Valve 4", "space")
  expect closed_valves(tab) == ["1", "4"]
}

test "in a city, the houses that are drawn dry are those with no route to the reservoir" {
  set_time_limit(2m)
  town = Town(:city, 2)
  network = town.puzzle.network
  tab = open_tab("/?size=city&no=2")

  var closed = List<Int>()
  for valve in [9, 3, 2, 0, 3, 5, 1, 7, 2, 4, 6, 9, 4, 8] {
    close_valves(tab, [valve + 1])
    if closed.find(valve) is some(at) { closed.remove(at) } else { closed.push(valve) }
    dry = network.houses.filter(house => not reaches_reservoir(network, closed, house))
    expect dry_houses(tab) == dry.map(house => town.building_at(house).title())
  }
}

fn middle_of(tab: BrowserTab, target: Str) -> (F64, F64) {
  box = tab.bounding_box(target)
  (box.x + box.width / 2.0, box.y + box.height / 2.0)
}

test "each valve is drawn on the pipe that it closes" {
  tab = open_tab("/")
  (lake_x, lake_y) = middle_of(tab, css(".lake"))
  (brewery_x, _) = middle_of(tab, css(".brewery .plate"))
  (chapel_x, chapel_y) = middle_of(tab, css(".chapel .plate"))
  [one, two, three, four] =
    [1, 2, 3, 4].map(valve => middle_of(tab, "Valve {valve}")) else panic("four valves")

  expect brewery_x < one.0 < chapel_x and (one.1 - chapel_y).abs() < 20.0
  expect chapel_y < two.1 < lake_y and (two.0 - lake_x).abs() < 20.0
  expect chapel_y < three.1 < lake_y and (three.0 - chapel_x).abs() < 20.0
  expect lake_x < four.0 < brewery_x and (four.1 - lake_y).abs() < 20.0
}

test "the dry half of a closed pipe is on the far side of its valve" {
  tab = open_tab("/")
  close_valves(tab, [3, 4])
  (valve_x, _) = middle_of(tab, "Valve 4")
  halves = tab.bounding_boxes(css(".bore.dry"))
  expect halves.size == 4 and halves.all(half => half.x + half.width / 2.0 > valve_x)
  expect tab.count(css(".garden.dry")) == 1 and tab.count(css(".joint.dry")) == 1
}

fn lies_within(inner: BoundingBox, outer: BoundingBox) -> Bool {
  outer.x <= inner.x
    and inner.x + inner.width <= outer.x + outer.width
    and outer.y <= inner.y
    and inner.y + inner.height <= outer.y + outer.height
}

const map_paper = "section[aria-label=Map]"

test "on a phone, the Manor's tag says to make it dry, and lies on the paper" {
  tab = open_in_window("/?size=city&no=4", 390, 844)
  expect tab.texts(css(".manor .tag")) == ["make dry"]
  expect lies_within(tab.bounding_box(css(".manor .tag")), tab.bounding_box(css(map_paper)))
}

fn expect_tidy_tags(tab: BrowserTab) {
  paper = tab.bounding_box(css(map_paper))
  tags = tab.bounding_boxes(css(".tag"))
  expect not tags.is_empty() and tags.all(tag => lies_within(tag, paper))
  expect tags.all(tag => tags.count(other => other.overlaps(tag)) == 1)
}

// City No. 25 has houses as near to the right edge as any can be.
test "every tag lies on the map's paper, met or not, and none covers another" {
  set_time_limit(2m)
  number = each(25, 4711)
  puzzle = Town(:city, number).puzzle
  tab = open_tab("/?size=city&no={number}")
  tab.resize(each(320, 540, 1280), 800)
  tab.click("Note 1")
  for at, note in puzzle.notes {
    tab.click("Note {at + 1}")
    expect_tidy_tags(tab)

    // What really happened meets every tag.
    close_valves(tab, note.handles.map(handle => puzzle.wiring[handle] + 1))
    expect_tidy_tags(tab)
  }
}
