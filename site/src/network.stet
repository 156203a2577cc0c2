// The pipes under a town, and where the water gets to when some of their valves are closed.

// Junctions and valves are numbered from 0. A house goes by the number of its junction.
pub type Junction = Int
pub type Valve = Int

pub data Pipe { from: Junction, to: Junction, valve: Valve? = none }

pub data Network {
  junction_count: Size,
  valve_count: Size,
  reservoir: Junction,
  houses: List<Junction>,
  pipes: List<Pipe>,
}
  where 0 <= reservoir < junction_count
    and pipes.all(pipe => 0 <= pipe.from < junction_count and 0 <= pipe.to < junction_count)

pub fn Pipe.is_open(self, closed: [Valve]) -> Bool {
  claim result == not (any valve in closed { @valve == some(valve) })

  valve = @valve else return true
  not closed.has(valve)
}

// For each junction, how many pipes the water runs through to reach it, or none if it's dry.
pub data Flow { distances: List<Int?> }

pub fn Flow.has_water(self, junction: Junction) -> Bool {
  0 <= junction < @distances.size and @distances[junction] is not none
}

// Lets the water run along one pipe. Returns false if `to` was fed by as short a way already.
fn Flow.feed(edit self, from: Junction, to: Junction) -> Bool {
  distance = @distances[from] else return false
  if @distances[to] is some(known) and known <= distance + 1 { return false }
  @distances[to] = distance + 1
  true
}

pub fn Network.flow(self, closed: [Valve]) -> Flow {
  claim terminates

  // A junction has water exactly when an open route joins it to the reservoir.
  claim every junction: Junction {
    result.has_water(junction) == has_route(self, closed, junction)
  }

  var flow = Flow { distances: List.filled(@junction_count, none) }
  flow.distances[@reservoir] = 0
  proof route_reaches(self, closed, Route { stops: [@reservoir] })

  loop {
    invariant flow.distances.size == @junction_count and flow.has_water(@reservoir)
    invariant is_justified(self, closed, flow)
    invariant flow.distances.all(distance => (distance else 0) >= 0)
    decreases (flow.left_to_spread().0, flow.left_to_spread().1)

    spec before = flow.left_to_spread()
    var has_spread = false
    for at, pipe in @pipes {
      invariant flow.distances.size == @junction_count and flow.has_water(@reservoir)
      invariant is_justified(self, closed, flow)
      invariant has_spread or has_finished_spreading(@pipes[..at], closed, flow)
      invariant flow.distances.all(distance => (distance else 0) >= 0)
      invariant if has_spread {
        flow.left_to_spread() < before
      } else {
        flow.left_to_spread() == before
      }

      if not pipe.is_open(closed) { continue }
      proof route_extends(self, closed, pipe.from, pipe.to)
      proof route_extends(self, closed, pipe.to, pipe.from)
      if flow.feed(pipe.from, pipe.to) or flow.feed(pipe.to, pipe.from) { has_spread = true }
    }

    if not has_spread { break }
  }

  prove every route: Route {
    if is_open_route(self, closed, route.stops) {
      flow.has_water(route.stops[route.stops.size - 1])
    }
  } by {
    water_follows(self, closed, flow, route.stops)
  }

  flow
}

// Whether a puzzle could be set on this network.
pub fn Network.is_sound(self) -> Bool {
  claim result == (@has_no_stray_valve() and @supplies_every_house() and @has_a_loop())

  flow = @flow([])
  @pipes.all(pipe => pipe.valve is none or pipe.valve is some(valve) and 0 <= valve < @valve_count)
    and @houses.all(house => flow.has_water(house))
    and @pipes.any(pipe => @has_a_way_round(pipe))
}

fn Network.has_a_way_round(self, pipe: Pipe) -> Bool {
  claim result == @is_on_a_loop(pipe)

  valve = pipe.valve else return false
  flow = @flow([valve])
  flow.has_water(pipe.from) and flow.has_water(pipe.to)
}

pub spec fn Network.has_no_stray_valve(self) -> Bool {
  every pipe in @pipes {
    if pipe.valve is some(valve) { 0 <= valve < @valve_count }
  }
}

pub spec fn Network.supplies_every_house(self) -> Bool {
  every house in @houses { has_route(self, [], house) }
}

pub spec fn Network.has_a_loop(self) -> Bool {
  any pipe in @pipes { @is_on_a_loop(pipe) }
}

// With the pipe's valve closed, the water still reaches both of its ends.
spec fn Network.is_on_a_loop(self, pipe: Pipe) -> Bool {
  pipe.valve is some(valve)
    and has_route(self, [valve], pipe.from)
    and has_route(self, [valve], pipe.to)
}

// The rest of this file says what a route is, and proves that `flow` finds them all.

spec fn are_joined(network: Network, closed: [Valve], a: Junction, b: Junction) -> Bool {
  any pipe in network.pipes {
    pipe.is_open(closed) and ((pipe.from, pipe.to) == (a, b) or (pipe.from, pipe.to) == (b, a))
  }
}

// A route starts at the reservoir, and an open pipe joins each of its junctions to the next.
spec fn is_open_route(network: Network, closed: [Valve], route: [Junction]) -> Bool {
  route.size > 0
    and route[0] == network.reservoir
    and every i in 1..route.size { are_joined(network, closed, route[i - 1], route[i]) }
}

spec data Route { stops: [Junction] }

pub spec fn has_route(network: Network, closed: [Valve], end: Junction) -> Bool {
  any route: Route {
    is_open_route(network, closed, route.stops) and route.stops[route.stops.size - 1] == end
  }
}

// Each time that the water spreads, a dry junction gets wet, or a wet one is reached sooner.
spec fn Flow.left_to_spread(self) -> (Int, Int) {
  (@distances.count(distance => distance is none), @distances.sum(distance => distance else 0))
}

spec fn is_justified(network: Network, closed: [Valve], flow: Flow) -> Bool {
  every junction: Junction {
    if flow.has_water(junction) { has_route(network, closed, junction) }
  }
}

// No open pipe has one wet end and one dry end.
spec fn has_finished_spreading(pipes: [Pipe], closed: [Valve], flow: Flow) -> Bool {
  every pipe in pipes {
    if pipe.is_open(closed) { flow.has_water(pipe.from) == flow.has_water(pipe.to) }
  }
}

proof fn route_extends(network: Network, closed: [Valve], from: Junction, to: Junction) {
  require are_joined(network, closed, from, to)
  claim if has_route(network, closed, from) { has_route(network, closed, to) }

  prove every route: Route {
    if is_open_route(network, closed, route.stops) and route.stops[route.stops.size - 1] == from {
      has_route(network, closed, to)
    }
  } by {
    route_reaches(network, closed, Route { stops: route.stops + [to] })
  }
}

proof fn route_reaches(network: Network, closed: [Valve], route: Route) {
  require is_open_route(network, closed, route.stops)
  claim has_route(network, closed, route.stops[route.stops.size - 1])
}

proof fn water_follows(network: Network, closed: [Valve], flow: Flow, route: [Junction]) {
  require flow.has_water(network.reservoir) and has_finished_spreading(network.pipes, closed, flow)
  claim if is_open_route(network, closed, route) { flow.has_water(route[route.size - 1]) }

  if route.size > 1 {
    water_follows(network, closed, flow, route[..route.size - 1])
  }
}

// The order in which valves are closed makes no difference.
pub proof fn order_is_ignored(network: Network, closed: [Valve], reordered: [Valve]) {
  require is_permutation(closed, reordered)
  claim every end: Junction {
    has_route(network, closed, end) == has_route(network, reordered, end)
  }
}
