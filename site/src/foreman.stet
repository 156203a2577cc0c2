// The card under the grid, where the player asks for hints.
import icons { Icon }
import ./game { game }
import ./map { scroll_to_map }
import ./notes { scroll_row_to }

// One button takes a hint through all its stages, so the focus stays put.
pub view Foreman(play: game) {
  fn go_on() {
    if play.advice is none {
      play.ask_for_hint()
      if play.advice?.hint.note_to_pick() is some(at) { scroll_row_to(at) }
      Window.scroll_into_view("foreman")
    } else if play.is_spelled_out {
      if play.advice?.hint is some(:missing_way(at, _)) {
        scroll_row_to(at)
        scroll_to_map()
      }

      play.follow_hint()
    } else {
      play.spell_out_hint()
      Window.scroll_into_view("foreman")
    }
  }

  // The card takes the focus when Thanks goes, so Tab goes on from here.
  <section
    id="foreman"
    class="paper foreman"
    class.speaking={play.advice is not none}
    aria-label="Hints"
    tabindex="-1"
  >
    <p role="status">
      if play.advice is some(advice) {
        if play.is_spelled_out { {advice.reason} } else { {advice.nudge} }
      } else if play.sheet.is_full() {
        "Every handle is matched, but a note clashes with your grid."
      } else {
        <i>"Stuck? Ask the foreman."</i>
      }
    </p>
    <div class="buttons">
      if play.advice is not none {
        <button class="small ghost" on.click={play.dismiss_hint()}>"Thanks"</button>
      }
      <button class="small primary" on.click={go_on()}>
        <Icon name={icons.lightbulb}/>
        if play.advice is none {
          "Hint"
        } else if play.is_spelled_out {
          if play.advice?.hint is some(:missing_way(_, _)) { "Show me" } else { "Mark it for me" }
        } else {
          "Tell me more"
        }
      </button>
    </div>
  </section>
}
