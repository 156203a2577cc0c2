// How the tests read the page's sentences. None of this uses the code that wrote them.
import ../network { Valve }
import ../sheet { Handle }

// The items of a list such as "a, b and c" or "a or b".
pub fn items_in(text: Str) -> List<Text> {
  text.replace(" and ", ", ").replace(" or ", ", ").split_text(", ").map(item => "{item}")
}

pub fn handle_called(letter: Str) -> Handle {
  ["A", "B", "C", "D", "E", "F", "G", "H", "J", "K"].find_where(it => it == letter)
    else panic("no handle is called {letter}")
}

pub fn valve_called(number: Str) -> Valve {
  (number.to_int() else panic("no valve is called {number}")) - 1
}

pub fn note_called(number: Str) -> Int {
  (number.to_int() else panic("no note is called {number}")) - 1
}

// A way such as "1 + 4".
pub fn way_called(text: Str) -> List<Valve> { text.split_text(" + ").map(valve_called) }

// What stands in the text for each "_" of the pattern, or none if it doesn't fit.
pub fn blanks(text: Str, pattern: Str) -> List<Text>? {
  fixed = pattern.split_text("_")
  var rest = try text.strip_prefix(fixed[0]), filled = List<Text>()
  for next in fixed[1..] {
    (blank, after) = rest.cut_text(next)
    filled.push(blank)
    rest = try after
  }

  if rest.is_empty() { filled } else { none }
}

expect blanks("A works valve 10.", "_ works valve _.") == ["A", "10"]
expect blanks("A works valve 10. B too.", "_ works valve _.") is none
