// Two friends with one link talk about "the Brewery", so the houses' names are pinned. The town's
// name, the trees, the dates and the reasons aren't.
import test_tabs { css, open_tab }
import ./setter { digest_of, pinned_numbers }

// Each house's junction and name. Junctions are numbered row by row, from the top left.
fn houses_written_out(level: Level, number: Int) -> Text {
  town = Town(level, number)
  houses = town.puzzle.network.houses.sorted()
  houses.map(house => "{house} {town.building_at(house).title()}").join(", ")
}

test "the houses of City No. 4711 have the names that they always had" {
  expect houses_written_out(:city, 4711)
    == "2 Manor, 4 Inn, 8 Chapel, 9 Brewery, 10 School, 11 Forge, 12 Dairy, 13 Bakery, 14 Mill"
}

// To see which were renamed, compare `houses_written_out` before and after the change. Don't just
// write the new digest here.
test "the houses of every pinned puzzle have the names that they always had" {
  set_time_limit(3m)
  (level, digest) = each(
    (Level.hamlet, "f10a9fd33fd0374c"),
    (Level.village, "e298745a971d3756"),
    (Level.town, "4c251e0d3c281c15"),
    (Level.city, "72c4ecb01bf76aa7"),
  )

  expect digest_of(pinned_numbers().map(number => houses_written_out(level, number))) == digest
}

test "the map and the first note of City No. 4711 show the houses' pinned names" with test_tabs {
  tab = open_tab("/?size=city&no=4711")
  note = tab.texts(css(".slip p"))[0]
  expect note.starts_with("Closed B, D and J ")
    and note.ends_with(". Manor and Brewery went dry. School and Dairy still had water.")

  // A City has three rows, and each is in its own third of the map.
  map = tab.bounding_box(css(".map"))
  names = tab.texts(css(".house > text"))
  plates = tab.bounding_boxes(css(".house > .plate"))
  in_reading_order = List.filled_by(names.size, at => at).sorted_by(at => {
    row = ((plates[at].y - map.y) * 3.0 / map.height).to_int_clamped(0, 2)
    (row, plates[at].x.to_int_clamped(0, 1280))
  })

  expect in_reading_order.map(at => names[at]).join(" ")
    == "Manor Inn Chapel Brewery School Forge Dairy Bakery Mill"
}
