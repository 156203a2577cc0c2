// The wall of handles. Each one works whichever valve the player's grid says that it does.
import widgets/toasts
import ./game { game }
import ./sheet { Handle }
import ./wording { handle_name, valve_name }

pub view Wall(play: game) {
  <section class="wall" class.solved={play.is_solved} aria-label="The wall of handles">
    for handle in 0..play.puzzle.size() { <Handwheel play={play} handle={handle}/> }
  </section>
}

view Handwheel(play: game, handle: Handle) {
  live valve = play.sheet.valve_of(handle)
  live is_untouched = handle == play.puzzle.untouched
  live is_turned = @valve is some(valve) and play.trial.closed.has(valve)

  fn turn() {
    if @valve is some(valve) { return play.trial.toggle_valve(valve) }
    advice = if @is_untouched {
      "has never been touched, so it's in no note. It works whichever valve is left over."
    } else {
      "has no label yet. Match it in your grid, and then you can turn it."
    }

    toasts.show("Handle {handle_name(handle)} {advice}")
  }

  <button
    class="plain handle"
    class.noted={play.trial.note is some(note) and note.handles.has(handle)}
    style.--place={handle}
    aria-label="Handle {handle_name(handle)}{if @is_untouched { ", never touched" } else { "" }}"
    aria-pressed={@is_turned}
    aria-describedby="label-{handle}"
    on.click={turn()}
  >
    <span class="chalk">{handle_name(handle)}</span>
    <svg viewBox="-30 -30 60 60" aria-hidden="true">
      <g class="wheel">
        <path class="spokes" d="M0 0V-22M0 0L21-7M0 0L13 18M0 0L-13 18M0 0L-21-7"/>
        <circle class="rim" r="22"/>
        <circle class="gleam" r="23.5"/>
        <path class="nut" d="M-7 0l3.5-6h7l3.5 6-3.5 6h-7z"/>
      </g>
      if @is_untouched and not @is_turned { <Cobweb/> }
    </svg>
    <span id="label-{handle}" class="label" class.written={@valve is not none}>
      if @valve is some(valve) { {valve_name(valve)} } else { "?" }
    </span>
  </button>
}

view Cobweb() {
  <path
    class="cobweb"
    d="M30-30L-20-24M30-30L-14 0M30-30L2 16M30-30L25 22M15-28Q19-25 17-21Q22-21 22-16Q26-19 28.5-15M1-26.5Q8-21 4-12Q14-13 13-3Q21-7 27 0M-13-25Q-3-17-8-4Q5-5 5 10Q16 4 26 14"
  />
}
