// What the page calls things.
import ./network { Valve }

pub fn valve_name(valve: Valve) -> Text { "{valve + 1}" }
