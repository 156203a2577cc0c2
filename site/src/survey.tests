import ./helpers/slow_model { reaches_reservoir }
import ./layout { some_network }
import ./level { Level }
import ./network { ring }

test "a note's ways are sets of valves" {
  closures = survey(ring(), 3)
  expect closures.size == 4 + 6 + 4
  expect ways_to_explain(Note { handles: [0, 1], dry: [4], wet: [1] }, closures) == [[1, 2], [1, 3]]
}

test "two valves with no house between them are twins" {
  expect not has_twin_valves(ring(), survey(ring(), 2))

  for house in ring().houses {
    network = Network { ..ring(), houses: ring().houses.filter(other => other != house) }
    expect has_twin_valves(network, survey(network, 2))
  }
}

test "the valves of a loop are twins if notes close only one at a time" {
  expect has_twin_valves(ring(), survey(ring(), 1))
}

// Whether giving each of these valves the other's handle would change nothing that a note could
// say.
fn are_twins_slowly(network: Network, a: Valve, b: Valve, most: Size) -> Bool {
  valves = List.filled_by(network.valve_count, valve => valve)
  for bits in 0..1 << network.valve_count {
    closed = valves.filter(valve => ((bits >> valve) & 1) == 1)
    if closed.size > most { continue }
    swapped = closed.map(valve => if valve == a { b } else if valve == b { a } else { valve })
    for house in network.houses {
      if reaches_reservoir(network, closed, house) != reaches_reservoir(network, swapped, house) {
        return false
      }
    }
  }

  true
}

// About one city in 150 is laid with twins. The smaller sizes haven't been seen to have any.
pub fn city_with_twins() -> Network { some_network(:city, 201) }

test "a city can have twins, though each of its districts has a house" {
  expect any a in 0..10 {
    any b in 0..a { are_twins_slowly(city_with_twins(), a, b, 3) }
  }
}

type Few = Int where 1 <= it <= 3
type HouseIndex = Int where 0 <= it < 9

// About two thirds of these networks have twins.
test "twins are found as a slow model finds them, in a network that has lost a house" (
  level: Level,
  seed: Int,
  lost: HouseIndex,
  most: Few,
) {
  set_time_limit(2m)
  var network = some_network(level, seed)
  network.houses.remove(lost % level.houses)
  has_twins = any a in 0..level.valves {
    any b in 0..a { are_twins_slowly(network, a, b, most) }
  }

  expect has_twin_valves(network, survey(network, most)) == has_twins
}
