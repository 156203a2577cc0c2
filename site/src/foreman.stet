// The card under the grid, where the player asks for hints.
import icons { Icon }
import ./game { game }
import ./map { scroll_to_map }
import ./notes { scroll_row_to }
import ./stage { Press }

const full_grid_warning = "Every handle is matched, but a note clashes with your grid."
const dismiss_label = "Thanks"
const every_label = Press.all.map(press => press.label).join("\n")

// A mark can dismiss a hint or bring the warning. So that it can't change the page's height, room
// is kept for the warning and for all that he has said.
pub view Foreman(play: game) {
  var said = Set<Text>()

  <div class="overlaid foreman-place" class.has-spoken={@said.size > 0}>
    <Card play={play} on.say={@said.add(value)}/>
    <RoomForCard words={full_grid_warning}/>
    for words in @said { <RoomForCard words={words}/> }
  </div>
}

// It's as tall as the card is with these words, and whichever of its button's labels is widest.
view RoomForCard(words: Str) {
  <div class="card-room">
    <p data-room-for={words}></p>
    <div class="buttons">
      <span class="button small" data-room-for={dismiss_label}></span>
      <span class="button small widest-line" data-room-for={every_label}>
        <Icon name={icons.lightbulb}/>
      </span>
    </div>
  </div>
}

// One button takes a hint through all its stages, so the focus stays put.
view Card(play: game, on.say: Text) {
  live press = play.hints.stage.next_press()

  fn go_on() {
    match @press {
      :ask => {
        play.hints.ask()
        scroll_to_note()
        show_words()
      }
      :spell_out => {
        play.hints.spell_out()
        show_words()
      }
      :show_way => {
        scroll_to_note()
        scroll_to_map()
        play.hints.follow()
      }
      :make_marks => play.hints.follow()
    }
  }

  fn scroll_to_note() {
    if play.hints.stage.hint()?.note_to_pick() is some(at) { scroll_row_to(at) }
  }

  fn show_words() {
    if play.hints.stage.words() is some(words) { on.say(words) }
    Window.scroll_into_view("foreman")
  }

  // The card takes the focus when Thanks goes, so Tab goes on from here.
  <section id="foreman" class="paper foreman" aria-label="Hints" tabindex="-1">
    <p role="status">
      if play.hints.stage.words() is some(words) {
        {words}
      } else if play.sheet.is_full() {
        {full_grid_warning}
      } else {
        <i>"Stuck? Ask the foreman."</i>
      }
    </p>
    <div class="buttons">
      if play.hints.stage.hint() is not none {
        <button class="small ghost" on.click={play.hints.dismiss()}>{dismiss_label}</button>
      }
      <button class="small primary" on.click={go_on()}>
        <Icon name={icons.lightbulb}/>{@press.label}
      </button>
    </div>
  </section>
}
