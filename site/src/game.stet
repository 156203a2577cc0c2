// The state of one puzzle while it's being played.
import ./level { Level }
import ./network { Valve }
import ./town { Town }

pub helper game(level: Level, number: Int) {
  pub live town = Town(level, number)
  pub live puzzle = @town.puzzle

  // The valves that are closed on the map, in ascending order.
  pub var closed: List<Valve> = []
  pub live flow = @puzzle.network.flow(@closed)

  pub fn toggle_valve(valve: Valve) {
    try_closing(
      if @closed.has(valve) { @closed.filter(it => it != valve) } else { @closed + [valve] }
    )
  }

  pub fn try_closing(valves: [Valve]) { @closed = valves.sorted() }
}
