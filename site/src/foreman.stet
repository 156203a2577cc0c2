// The card under the grid, where the player asks for hints.
import icons { Icon }
import ./game { game }
import ./map { scroll_to_map }
import ./notes { scroll_row_to }

const full_grid_warning = "Every handle is matched, but a note clashes with your grid."

// A mark can dismiss a hint or bring the warning. So that it can't change the page's height, room
// is kept for the warning and for all that he has said.
pub view Foreman(play: game) {
  var said = Set<Text>()

  <div class="overlaid foreman-place" class.has-spoken={@said.size > 0}>
    <Card play={play} on.say={@said.add(value)}/>
    <RoomForCard words={full_grid_warning}/>
    for words in @said { <RoomForCard words={words}/> }
  </div>
}

// It's as tall as the card is with these words and its widest buttons.
view RoomForCard(words: Str) {
  <div class="card-room">
    <p data-room-for={words}></p>
    <div class="buttons">
      <span class="button small" data-room-for="Thanks"></span>
      <span class="button small" data-room-for="Mark it for me">
        <Icon name={icons.lightbulb}/>
      </span>
    </div>
  </div>
}

// One button takes a hint through all its stages, so the focus stays put.
view Card(play: game, on.say: Text) {
  fn go_on() {
    if play.advice is none {
      play.ask_for_hint()
      if play.advice is some(advice) { on.say(advice.nudge) }
      if play.advice?.hint.note_to_pick() is some(at) { scroll_row_to(at) }
      Window.scroll_into_view("foreman")
    } else if play.is_spelled_out {
      if play.advice?.hint is some(:missing_way(at, _)) {
        scroll_row_to(at)
        scroll_to_map()
      }

      play.follow_hint()
    } else {
      play.spell_out_hint()
      if play.advice is some(advice) { on.say(advice.reason) }
      Window.scroll_into_view("foreman")
    }
  }

  // The card takes the focus when Thanks goes, so Tab goes on from here.
  <section id="foreman" class="paper foreman" aria-label="Hints" tabindex="-1">
    <p role="status">
      if play.advice is some(advice) {
        if play.is_spelled_out { {advice.reason} } else { {advice.nudge} }
      } else if play.sheet.is_full() {
        {full_grid_warning}
      } else {
        <i>"Stuck? Ask the foreman."</i>
      }
    </p>
    <div class="buttons">
      if play.advice is not none {
        <button class="small ghost" on.click={play.dismiss_hint()}>"Thanks"</button>
      }
      <button class="small primary" on.click={go_on()}>
        <Icon name={icons.lightbulb}/>
        if play.advice is none {
          "Hint"
        } else if play.is_spelled_out {
          if play.advice?.hint is some(:missing_way(_, _)) { "Show me" } else { "Mark it for me" }
        } else {
          "Tell me more"
        }
      </button>
    </div>
  </section>
}
