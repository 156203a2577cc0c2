// What every closure that a note could record would do to a network.
import ./network { Flow, Junction, Network, Valve, has_route }
import ./note { Note, arrangements }

pub data Closure { valves: List<Valve>, flow: Flow }

// Every set of from 1 to `most` valves, each in ascending order.
pub fn survey(network: Network, most: Size) -> List<Closure> {
  claim every closure in result { closure.is_true_of(network) and closure.valves.size <= most }

  var closures = List<Closure>()
  for size in 1..=most {
    for valves in arrangements(network.valve_count, size) {
      if valves == valves.sorted() {
        closures.push(Closure { valves, flow: network.flow(valves) })
      }
    }
  }

  closures
}

pub fn ways_to_explain(note: Note, closures: [Closure]) -> List<List<Valve>> {
  closures.filter_map(closure => {
    if closure.valves.size != note.handles.size or not note.agrees_with(closure.flow) {
      return none
    }

    closure.valves
  })
}

// Two valves are twins if no house could ever tell which of them had been closed, as when they're
// in a row with no house between them.
pub fn has_twin_valves(network: Network, closures: [Closure]) -> Bool {
  claim if (every closure in closures { closure.is_true_of(network) }) and not result {
    every a in 0..network.valve_count {
      every b in 0..a {
        any closure in closures { tells_apart(network, closure.valves, a, b) }
      }
    }
  }

  any a in 0..network.valve_count {
    any b in 0..a {
      closures.all(closure => is_alike_swapped(network, closure, a, b))
    }
  }
}

fn is_alike_swapped(network: Network, closure: Closure, a: Valve, b: Valve) -> Bool {
  claim if closure.is_true_of(network) and not result { tells_apart(network, closure.valves, a, b) }

  if not closure.valves.has(a) or closure.valves.has(b) { return true }
  swapped = network.flow(closure.valves.map(valve => if valve == a { b } else { valve }))
  network.houses.all(house => swapped.has_water(house) == closure.flow.has_water(house))
}

pub spec fn Closure.is_true_of(self, network: Network) -> Bool {
  every junction: Junction {
    @flow.has_water(junction) == has_route(network, @valves, junction)
  }
}

// Some house would have gone the other way, if `b` had been closed in place of `a`.
spec fn tells_apart(network: Network, closed: [Valve], a: Valve, b: Valve) -> Bool {
  instead = closed.map(valve => if valve == a { b } else { valve })
  not closed.has(b) and any house in network.houses {
    has_route(network, closed, house) != has_route(network, instead, house)
  }
}
