// A puzzle as the page shows it: where everything is on the map, and what it's called.
import random { Rng }
import ./building { Building }
import ./level { Level }
import ./network { Junction }
import ./puzzle { Puzzle }
import ./setter { set_puzzle }

pub const map_width = 780
pub const map_height = 490

pub data Point { x: Int, y: Int }

// When a note was written, and why its handles were closed.
pub data Occasion { date: Text, reason: Text }

pub type Town {
  pub readonly name: Text,
  pub readonly puzzle: Puzzle,
  pub readonly places: List<Point>,  // There's one for each junction.
  pub readonly trees: List<Point>,
  pub readonly occasions: List<Occasion>,  // There's one for each note.
  buildings: List<Building>,               // These are in the order of the network's houses.
}

pub fn Town.new(level: Level, number: Int) -> Town {
  // The scenery has random numbers of its own, so it can change without changing any puzzle. The
  // houses' names mustn't change either, so they're drawn first.
  var rng = random.stream(-number, Int(level))
  var buildings: List<Building> = Building.all
  rng.shuffle(edit buildings)
  puzzle = set_puzzle(level, number)

  Town {
    name: invent_name(edit rng),
    places: place_junctions(level, edit rng),
    trees: plant_trees(level, edit rng),
    occasions: invent_occasions(puzzle.notes.size, edit rng),
    buildings,
    puzzle,
  }
}

pub fn Town.building_at(self, house: Junction) -> Building {
  @buildings[@puzzle.network.houses.find(house) else panic("there's no house there")]
}

// The point that's this many hundredths of the way to `to`.
pub fn Point.toward(self, to: Point, percent: Int) -> Point {
  Point { x: @x + (to.x - @x) * percent / 100, y: @y + (to.y - @y) * percent / 100 }
}

fn Point.nudged(self, most: Int, edit rng: Rng) -> Point {
  Point { x: @x + rng.below(2 * most + 1) - most, y: @y + rng.below(2 * most + 1) - most }
}

// Where a junction would be if the streets were straight. Houses need headroom on the top row.
fn grid_point(level: Level, column: Int, row: Int) -> Point {
  margin = 250 - 35 * level.columns
  Point {
    x: margin + column * (map_width - 2 * margin) / (level.columns - 1),
    y: 92 + row * (map_height - 142) / (level.rows - 1),
  }
}

fn place_junctions(level: Level, edit rng: Rng) -> List<Point> {
  List.filled_by(
    level.columns * level.rows,
    at => grid_point(level, at % level.columns, at / level.columns).nudged(9, edit rng),
  )
}

// Trees grow in the middle of the blocks, where they're clear of the pipes.
fn plant_trees(level: Level, edit rng: Rng) -> List<Point> {
  var trees = List<Point>()
  for row in 1..level.rows {
    for column in 1..level.columns {
      middle = grid_point(level, column - 1, row - 1).toward(grid_point(level, column, row), 50)
      for _ in 0..rng.below(4) {
        trees.push(Point { ..middle, y: middle.y - 12 }.nudged(24, edit rng))
      }
    }
  }

  trees.sorted_by(tree => tree.y)
}

fn invent_name(edit rng: Rng) -> Text {
  firsts = ["", "", "", "Little ", "Upper ", "Nether ", "Old ", "Long "]
  stems = ["Otter", "Wither", "Amble", "Heron", "Tad", "Mizzle", "Alder", "Cress", "Rill", "Sedge"]
  endings = ["wick", "ford", "combe", "bourne", "mere", "thorpe", "well", "by", "ham"]
  "{firsts[rng.below(firsts.size)]}{stems[rng.below(stems.size)]}{endings[rng.below(endings.size)]}"
}

fn invent_occasions(count: Size, edit rng: Rng) -> List<Occasion> {
  months = ["January", "March", "April", "June", "July", "September", "October", "December"]
  var reasons = [
    "to mend a leak",
    "for the hard frost",
    "to clear out an eel",
    "by mistake",
    "to scour the rust",
    "for the inspector",
    "to settle a bet",
    "after the flood",
    "to hunt for a ring",
    "to stop the knocking",
  ]

  rng.shuffle(edit reasons)
  List.filled_by(count, at => Occasion {
    date: "{months[rng.below(months.size)]} {1887 + 4 * at + rng.below(4)}",
    reason: reasons[at % reasons.size],
  })
}
