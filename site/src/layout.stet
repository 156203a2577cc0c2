// Lays a random network on a grid of streets, so that no two pipes cross. Junctions are numbered in
// reading order, and so are valves.
import random { Rng }
import ./level { Level }
import ./network { Junction, Network, Pipe }

const largest_district = 3

// Returns none if the districts that it drew can't be joined up.
pub fn lay_network(level: Level, edit rng: Rng) -> Network? {
  reservoir = rng.below(level.rows) * level.columns
  var streets = streets_of(level)
  rng.shuffle(edit streets)

  var districts = List.filled_by(level.columns * level.rows, junction => junction)
  plain = try merge_districts(edit districts, level.districts, streets, reservoir)
  valved = try place_valves(districts, level, streets)
  pipes = plain + valved
  houses = place_houses(districts, level.houses, pipes, reservoir, edit rng)

  network = Network {
    junction_count: districts.size,
    valve_count: valved.size,
    reservoir,
    houses,
    pipes: without_dead_ends(pipes, houses),
  }

  flow = network.flow([])
  if pipes_at(reservoir, pipes) < 2 or not houses.all(house => flow.has_water(house)) {
    return none
  }

  network
}

// Every place where a pipe could run.
fn streets_of(level: Level) -> List<Pipe> {
  var streets = List<Pipe>()
  for from in 0..level.columns * level.rows {
    if from % level.columns < level.columns - 1 { streets.push(Pipe { from, to: from + 1 }) }
    if from / level.columns < level.rows - 1 {
      streets.push(Pipe { from, to: from + level.columns })
    }
  }

  streets
}

// `districts` has each junction's district. This joins them with plain pipes, which it returns,
// until `wanted` are left. The reservoir stays alone, since a house there could never go dry.
fn merge_districts(
  edit districts: List<Int>,
  wanted: Size,
  streets: [Pipe],
  reservoir: Junction,
) -> List<Pipe>? {
  var pipes = List<Pipe>()
  for street in streets {
    (kept, merged) = (districts[street.from], districts[street.to])
    if kept == merged or street.from == reservoir or street.to == reservoir { continue }
    if districts.count(it => it == kept or it == merged) > largest_district { continue }

    districts = districts.map(it => if it == merged { kept } else { it })
    pipes.push(street)
    if districts.size - pipes.size == wanted { return pipes }
  }

  none
}

// Joins different pairs of districts, each by a pipe with a valve.
fn place_valves(districts: [Int], level: Level, streets: [Pipe]) -> List<Pipe>? {
  var joined = Set<(Int, Int)>(), pipes = List<Pipe>()
  for street in streets {
    (a, b) = (districts[street.from], districts[street.to])
    if pipes.size == level.valves or a == b or joined.has((a, b)) or joined.has((b, a)) { continue }
    joined.add((a, b))
    pipes.push(street)
  }

  if pipes.size < level.valves { return none }

  // A pipe that runs down the map has its valve below those of the pipes that run across.
  pipes.sort_by(pipe => (pipe.from / level.columns, pipe.to - pipe.from, pipe.from))
  for valve, edit pipe in pipes { pipe.valve = valve }
  pipes
}

// Every district gets a house before any gets a second, and the ends of pipes are built on first.
fn place_houses(
  districts: [Int],
  count: Size,
  pipes: [Pipe],
  reservoir: Junction,
  edit rng: Rng,
) -> List<Junction> {
  var plots = List.filled_by(districts.size, junction => junction).filter(it => it != reservoir)
  rng.shuffle(edit plots)
  plots.sort_by(plot => pipes_at(plot, pipes) > 1)

  firsts = plots.filter(plot => plots.first_where(it => districts[it] == districts[plot]) == plot)
  (firsts + plots.filter(plot => not firsts.has(plot)))[..count].sorted()
}

// Takes up the plain pipes that lead to nothing.
fn without_dead_ends(take pipes: List<Pipe>, houses: [Junction]) -> List<Pipe> {
  while pipes.find_where(pipe => is_dead_end(pipe, pipes, houses)) is some(at) { pipes.remove(at) }
  pipes
}

fn is_dead_end(pipe: Pipe, pipes: [Pipe], houses: [Junction]) -> Bool {
  pipe.valve is none
    and [pipe.from, pipe.to].any(end => pipes_at(end, pipes) == 1 and not houses.has(end))
}

pub fn pipes_at(junction: Junction, pipes: [Pipe]) -> Size {
  pipes.count(pipe => pipe.from == junction or pipe.to == junction)
}
