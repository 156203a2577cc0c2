// The sizes of puzzle. A district is a part of the network that has no valve inside it, so a
// network has one loop if it has as many valves as districts, and another for each valve more.
pub table Level | title: Str | valves: Size | districts: Size | houses: Size | columns: Size | rows: Size {
  hamlet  | "Hamlet"  | 4  | 4 | 4 | 3 | 3
  village | "Village" | 6  | 5 | 6 | 4 | 3
  town    | "Town"    | 8  | 7 | 7 | 4 | 3
  city    | "City"    | 10 | 8 | 9 | 5 | 3
}
