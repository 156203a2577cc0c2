// The card that takes the foreman's place once a puzzle is solved.
import ./game { game }
import ./progress { PuzzleId }
import ./wording { handle_name, valve_name }

pub view Ending(play: game, next: PuzzleId) {
  untouched = play.puzzle.untouched
  hints = play.work.hints_taken

  <section id="ending" class="paper ending" aria-label="Solved" tabindex="-1">
    <strong class="stamp">"All labeled"</strong>
    <p>
      "{play.town.name} can trust its handles again. "
      "Nobody ever touched {handle_name(untouched)}, but it has to work "
      "valve {valve_name(play.puzzle.wiring[untouched])}, so go on and give it a turn. "
      if hints == 0 { "You took no hints." } else { "You took {hints.with_noun("hint", "hints")}." }
    </p>
    <a class="button primary" href={next.address()}>"Next puzzle"</a>
  </section>
}

// This is for a win that was just made here. The card also appears when a solved puzzle is opened,
// or another tab wins, and then it leaves the player where they are.
pub fn go_to_ending() {
  Window.focus("ending")
  Window.scroll_into_view("ending")
}
