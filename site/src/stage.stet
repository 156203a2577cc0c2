// How far the foreman has got with a hint, and all that follows from that: what he says, what his
// button does, and what the page outlines.
import ./advice { Advice }
import ./hint { Hint }
import ./network { Valve }
import ./sheet { Cell }

// A hint begins as a nudge, and is only spelled out if the player asks again.
pub type Stage = unasked | nudged(Advice) | spelled_out(Advice)

// What a press of his button does.
pub table Press | label: Str {
  ask           | "Hint"
  spell_out     | "Tell me more"
  show_way      | "Show me"
  make_marks    | "Mark it for me"
}

pub fn Stage.next_press(self) -> Press {
  match self {
    :unasked => :ask
    :nudged(_) => :spell_out
    :spelled_out(advice) => if advice.hint is :missing_way(_, _) { :show_way } else { :make_marks }
  }
}

pub fn Stage.hint(self) -> Hint? {
  if self is :nudged(advice) | :spelled_out(advice) { advice.hint } else { none }
}

pub fn Stage.words(self) -> Text? {
  match self {
    :unasked => none
    :nudged(advice) => advice.nudge
    :spelled_out(advice) => advice.reason
  }
}

pub fn Stage.outlined_cells(self) -> List<Cell> { @outlined_hint()?.cells() else [] }

pub fn Stage.outlines_way(self, at: Int, way: [Valve]) -> Bool {
  @outlined_hint() == Hint.wrong_strike(at, way)
}

// A nudge outlines nothing, since that would give the rest of the hint away.
fn Stage.outlined_hint(self) -> Hint? {
  if self is :spelled_out(advice) { advice.hint } else { none }
}
