// What the page calls things, and the sentences that it makes of them.
import ./network { Junction, Valve }
import ./note { Note }
import ./sheet { Handle }
import ./town { Town }

pub fn valve_name(valve: Valve) -> Text { "{valve + 1}" }

// There's no I, which would be taken for a 1 or for a word.
const handle_letters = "ABCDEFGHJK"

pub fn handle_name(handle: Handle) -> Text { handle_letters[handle..handle + 1] }

// Gives "a", "a and b" or "a, b and c".
pub fn listed(items: [Text], last_joint: Str = "and") -> Text {
  if items.size < 2 { return items.join("") }
  "{items[..items.size - 1].join(", ")} {last_joint} {items[items.size - 1]}"
}

pub fn handles_text(handles: [Handle]) -> Text { listed(handles.map(handle_name)) }

pub fn valves_text(valves: [Valve]) -> Text { listed(valves.map(valve_name)) }

// A set of valves that are closed together, such as "1 + 4".
pub fn way_text(valves: [Valve]) -> Text { valves.map(valve_name).join(" + ") }

pub fn houses_text(houses: [Junction], town: Town) -> Text {
  listed(houses.map(house => town.building_at(house).title()))
}

// Compares what the closed valves do with what a note says, and says what to do next.
pub fn trial_text(
  town: Town,
  note: Note,
  closed: [Valve],
  ways_left: Size,
  can_cross: Bool,
) -> Text {
  wanted = note.handles.size
  if closed.size != wanted {
    handles = "This note closed {wanted.with_noun("handle", "handles")}."
    if closed.size > wanted {
      return "{handles} You have {closed.size} valves closed, so open some."
    }

    if not closed.is_empty() { return "{handles} Close {wanted - closed.size} more." }
    return "{handles} Close {wanted.with_noun("valve", "valves")} on the map to match the tags on the houses."
  }

  flow = town.puzzle.network.flow(closed)
  if note.dry.first_where(house => flow.has_water(house)) is some(house) {
    return "Not that way: the {houses_text([house], town)} still has water."
  }

  if note.wet.first_where(house => not flow.has_water(house)) is some(house) {
    return "Not that way: the {houses_text([house], town)} has gone dry."
  }

  explains = "Closing {valves_text(closed)} would explain it."
  if ways_left > 0 {
    return "{explains} Find {ways_left.with_noun("more way", "more ways")}."
  }

  if not can_cross { return "{explains} There's no way left to find." }
  "{explains} There's no way left to find, so cross out what {handles_text(note.handles)} can't be."
}

pub fn supply_text(town: Town, closed: [Valve]) -> Text {
  network = town.puzzle.network
  flow = network.flow(closed)
  dry = network.houses.filter(house => not flow.has_water(house))
  if dry.is_empty() { return "Every house has water." }
  "The {houses_text(dry, town)} {if dry.size == 1 { "is" } else { "are" }} dry."
}
