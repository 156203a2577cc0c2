// The map, on which the player closes valves and watches the water.
import ./game { game }
import ./layout { pipes_at }
import ./network { Junction, Pipe }
import ./strip { Strip }
import ./town { Point, map_height, map_width }
import ./wording { valve_name }

pub view MapSheet(play: game) {
  <section id="map-paper" class="paper" aria-label="Map">
    <h2>"The mains of {play.town.name}"</h2>
    <TownMap play={play}/>
    <Strip play={play}/>
  </section>
}

// If the window is too short for the whole paper, the drawing comes first.
pub fn scroll_to_map() {
  Window.scroll_into_view("map-paper")
  Window.scroll_into_view("map")
}

view TownMap(play: game) {
  network = play.puzzle.network

  <svg
    id="map"
    class="map"
    viewBox="0 0 {map_width} {map_height}"
    role="group"
    aria-label="Map of the pipes"
  >
    <Countryside trees={play.town.trees}/>
    for house in network.houses {
      <ellipse
        class="garden"
        class.dry={not play.trial.flow.has_water(house)}
        cx={play.town.places[house].x}
        cy={play.town.places[house].y - 14}
        rx="56"
        ry="42"
      />
    }
    for i, pipe in network.pipes key i { <PipeRun play={play} pipe={pipe}/> }
    for junction, place in play.town.places key junction {
      <g transform="translate({place.x} {place.y})">
        if junction == network.reservoir {
          <Reservoir/>
        } else if network.houses.has(junction) {
          <House play={play} house={junction}/>
        } else if pipes_at(junction, network.pipes) > 0 {
          <circle class="joint" class.dry={not play.trial.flow.has_water(junction)} r="8"/>
        }
      </g>
    }
    for i, pipe in network.pipes key i { <ValveKnob play={play} pipe={pipe}/> }
  </svg>
}

view Countryside(trees: [Point]) {
  <g aria-hidden="true">
    <path
      class="contours"
      d="M0 60Q90 10 200 40T420 20M0 190Q130 130 260 180T520 150T780 60M0 330Q120 380 280 330T560 320T780 210M160 490Q260 400 430 450T780 350M520 490Q650 470 780 420"
    />
    for i, tree in trees key i {
      <g class="tree" transform="translate({tree.x} {tree.y})">
        <path d="M-7 4a6 6 0 0 1-1-11a8 8 0 0 1 16 0a6 6 0 0 1-1 11zM0-2v13"/>
      </g>
    }
  </g>
}

// A valve is above the middle of a pipe that runs down the map, to clear the roof below it.
fn valve_place(from: Point, to: Point) -> Point {
  from.toward(to, if runs_down(from, to) { 38 } else { 50 })
}

fn runs_down(from: Point, to: Point) -> Bool { to.y - from.y > to.x - from.x }

// A pipe is drawn in two halves, since a closed valve can have water on just one side.
view PipeRun(play: game, pipe: Pipe) {
  (from, to) = (play.town.places[pipe.from], play.town.places[pipe.to])
  middle = valve_place(from, to)
  (from_distance, to_distance) =
    (play.trial.flow.distances[pipe.from], play.trial.flow.distances[pipe.to])

  <g class="pipe">
    <path class="casing" d="M{from.x} {from.y}L{to.x} {to.y}"/>
    <HalfPipe end={from} middle={middle} distance={from_distance}/>
    <HalfPipe end={to} middle={middle} distance={to_distance}/>
    if pipe.is_open(play.trial.closed) and from_distance is some(a) and to_distance is some(b) {
      <path class="current" class.backward={a > b} d="M{from.x} {from.y}L{to.x} {to.y}"/>
    }
  </g>
}

// The further it is from the reservoir, the later it fills.
view HalfPipe(end: Point, middle: Point, distance: Int?) {
  <path
    class="bore"
    class.dry={distance is none}
    style.transition-delay="{(distance else 0) * 50}ms"
    d="M{end.x} {end.y}L{middle.x} {middle.y}"
  />
}

view ValveKnob(play: game, pipe: Pipe) {
  valve = pipe.valve else return
  (from, to) = (play.town.places[pipe.from], play.town.places[pipe.to])
  place = valve_place(from, to)

  <g transform="translate({place.x} {place.y})">
    <g
      class="valve"
      class.upright={runs_down(from, to)}
      role="button"
      tabindex="0"
      aria-label="Valve {valve_name(valve)}"
      aria-pressed={play.trial.closed.has(valve)}
      on.click={play.trial.toggle_valve(valve)}
      on.keydown.enter={play.trial.toggle_valve(valve)}
      on.keydown.space.prevent={play.trial.toggle_valve(valve)}
    >
      <circle class="reach" r="31"/>
      <rect class="gate" x="-25" y="-5" width="50" height="10" rx="3"/>
      <circle class="dial" r="17"/>
      <text y="6">{valve_name(valve)}</text>
    </g>
  </g>
}

view Reservoir() {
  <g class="reservoir" role="img" aria-label="Reservoir">
    <path class="lake" d="M-50-8C-58-40-22-52 2-46S50-44 48-12 40 28 4 26-44 24-50-8z"/>
    <path class="ripples" d="M-28-26q5-5 10 0t10 0M6-30q5-5 10 0t10 0M-10 14q5-5 10 0t10 0"/>
    <text y="-2">"Reservoir"</text>
  </g>
}

view House(play: game, house: Junction) {
  building = play.town.building_at(house)
  drawing = building.drawing()
  is_dry = not play.trial.flow.has_water(house)

  <g
    class="house {building.name}"
    class.dry={is_dry}
    role="img"
    aria-label="{building.title()}: {if is_dry { "dry" } else { "has water" }}"
  >
    <g transform="translate(0 -12)">
      <path class="walls" d={drawing.walls}/>
      <path class="roof" d={drawing.roof}/>
      <path class="openings" d={drawing.openings}/>
      <path class="lines" d={drawing.lines}/>
    </g>
    <rect class="plate" x="-39" y="-12" width="78" height="24" rx="12"/>
    <text y="5">{building.title()}</text>
    if play.trial.note is some(note) and (note.dry.has(house) or note.wet.has(house)) {
      <Tag place={play.town.places[house]} should_be_dry={note.dry.has(house)} is_dry={is_dry}/>
    }
  </g>
}

// What the selected note says of a house, or what to do about it if the map doesn't agree.
view Tag(place: Point, should_be_dry: Bool, is_dry: Bool) {
  is_met = should_be_dry == is_dry
  state = if should_be_dry { "dry" } else { "wet" }

  // By the right edge it slides in, far enough for a phone, which draws it nearly a quarter larger.
  left = min(10, (map_width - place.x) * 4 / 5 - 56)

  <g class="tag" class.met={is_met} transform="translate({left} -58) rotate(-10)">
    if is_met {
      <path d="M0 0l9-11h45v22h-45z"/>
      <text x="31" y="5">"{state} ✓"</text>
    } else {
      // On one line, it would run into the next house's tag.
      <path d="M0 5l9-16h43v32h-43z"/>
      <text>
        <tspan x="30" y="2">
          if should_be_dry { "make" } else { "keep" }
        </tspan>
        " "
        <tspan x="30" y="16">{state}</tspan>
      </text>
    }
  </g>
}
