// The old notes, and what it takes to explain one.
import ./lists { has_no_repeats }
import ./network { Flow, Junction, Network, Valve, has_route }
import ./sheet { Handle }

// These handles, and no others, were closed. The houses that it doesn't name may have gone either
// way.
pub data Note { handles: List<Handle>, dry: List<Junction>, wet: List<Junction> }

pub fn Note.agrees_with(self, flow: Flow) -> Bool {
  @dry.all(house => not flow.has_water(house)) and @wet.all(house => flow.has_water(house))
}

pub fn Note.names_only(self, houses: [Junction]) -> Bool {
  claim result == every named in @dry + @wet { houses.has(named) }

  @dry.all(house => houses.has(house)) and @wet.all(house => houses.has(house))
}

// What the note says would have happened, if the handles were wired this way.
pub spec fn Note.is_true(self, network: Network, wiring: [Valve]) -> Bool {
  if not @handles.all(handle => 0 <= handle < wiring.size) { return false }
  @comes_true(network, valves_worked(@handles, wiring))
}

// With these valves closed, the houses that it names would go the way that it says.
pub spec fn Note.comes_true(self, network: Network, closed: [Valve]) -> Bool {
  (every house in @dry { not has_route(network, closed, house) })
    and every house in @wet { has_route(network, closed, house) }
}

// These are different valves of the network, one for each handle, and they make the note come true.
pub spec fn Note.has_explanation(self, network: Network, valves: [Valve]) -> Bool {
  valves.size == @handles.size
    and are_distinct(valves, network.valve_count)
    and @comes_true(network, valves)
}

pub spec fn valves_worked(handles: [Handle], wiring: [Valve]) -> [Valve] {
  handles.map(handle => wiring[handle])
}

// A note is explained by closing as many valves as it has handles, with the result that it reports.
pub fn Note.is_explained_by(self, network: Network, closed: [Valve]) -> Bool {
  claim result == (closed.size == @handles.size and @comes_true(network, closed))
  claim every wiring: [Valve] {
    if @handles.all(handle => 0 <= handle < wiring.size)
        and closed == valves_worked(@handles, wiring) {
      result == @is_true(network, wiring)
    }
  }

  closed.size == @handles.size and @agrees_with(network.flow(closed))
}

// Every choice of a valve for each of the note's handles, in turn, that would explain it.
pub fn Note.explanations(self, network: Network) -> List<List<Valve>> {
  claim every valves: [Valve] { result.has(valves) == @has_explanation(network, valves) }
  claim has_no_repeats(result)

  arrangements(network.valve_count, @handles.size)
    .filter(valves => @is_explained_by(network, valves))
}

// Whether these are different numbers, each at least 0 and below `limit`.
pub fn are_distinct(numbers: [Int], limit: Size) -> Bool {
  every a in 0..numbers.size {
    0 <= numbers[a] < limit and every b in 0..a { numbers[a] != numbers[b] }
  }
}

// Every list of `size` different valves, in every order.
pub fn arrangements(valve_count: Size, size: Size) -> List<List<Valve>> {
  claim every valves: [Valve] {
    if valves.size == size and are_distinct(valves, valve_count) { result.has(valves) }
  }

  claim every valves in result { valves.size == size and are_distinct(valves, valve_count) }
  claim has_no_repeats(result)

  if size == 0 { return [[]] }
  starts = arrangements(valve_count, size - 1)
  longer = starts.flat_map(start => extensions(start, valve_count))
  prove every valves: [Valve] {
    if valves.size == size and are_distinct(valves, valve_count) {
      (start, last) = (valves[..size - 1], valves[size - 1])
      starts.has(start)
        and not start.has(last)
        and start + [last] == valves
        and extensions(start, valve_count).has(valves)
    }
  }

  longer
}

fn extensions(start: [Valve], valve_count: Size) -> List<List<Valve>> {
  claim every valve in 0..valve_count { start.has(valve) or result.has(start + [valve]) }
  claim every valves in result {
    valves.size == start.size + 1
      and valves[..start.size] == start
      and 0 <= valves[start.size] < valve_count
      and not start.has(valves[start.size])
  }

  claim has_no_repeats(result)

  var longer = List<List<Valve>>()
  for valve in 0..valve_count {
    if not start.has(valve) { longer.push(start + [valve]) }
  }

  longer
}
