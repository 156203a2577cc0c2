// How to play.
import icons { Icon }
import widgets/dialog
import widgets/shortcuts { KeyCaps }

pub view HelpButton() {
  var is_open = false

  <button class="plain opener" aria-label="How to play" on.click={@is_open = true}>
    <Icon name={icons.circle_question_mark}/>
    <span class="wide-only">"How to play"</span>
  </button>
  if @is_open {
    <dialog.Dialog class="help" aria-labelledby="help-title" on.close={@is_open = false}>
      <Instructions/>
      <button class="primary" on.click={@is_open = false}>"To the pump house"</button>
    </dialog.Dialog>
  }
}

view Instructions() {
  <h2 id="help-title" tabindex="-1" autofocus>"How to play"</h2>
  <p>
    "Each lettered handle closes one numbered valve, and nobody remembers which. A house has water "
    "as long as some open route joins it to the reservoir, however far round it goes."
  </p>
  <ol>
    <li>
      <b>"Pick a note. "</b>
      "It names every handle that was closed that day, but it may leave out some houses."
    </li>
    <li>
      <b>"Try it on the map. "</b>
      "Close as many valves as it has handles, until every house's tag has a ✓. Each way that does "
      "it is jotted on the note, in place of a question mark. Only one of them really happened."
    </li>
    <li>
      <b>"Fill in the grid. "</b>
      "If A and B closed either 1 + 3 or 1 + 4, then neither is 2, and no other handle is 1. "
      "Once a note has no question mark, its “Cross off” button makes those crosses for you."
    </li>
    <li>
      <b>"Strike a way that can't have happened, "</b>
      "with the button beside it, which also puts it back. “Cross off” goes by the ways that are left."
    </li>
    <li>
      <b>"If you know which way it was, "</b>
      "and the note has no question mark, close that way and press “That's what happened” under the "
      "map. It takes your word, strikes the other ways and crosses off."
    </li>
    <li>
      <b>"Finish with the cobweb. "</b>
      "That handle is in no note, so it works the valve that's left over."
    </li>
  </ol>
  <p>
    "Every puzzle has one answer, and you never have to guess. "
    "If you're stuck, the foreman can help you find a way, take the next step or spot a wrong mark."
  </p>
  <p class="keys">
    "In the grid, a right click matches a square at once. The arrow keys move, "
    <KeyCaps keys="x"/>" rules out, "<KeyCaps keys="m"/>" matches, "
    <KeyCaps keys="backspace"/>" rubs out and "<KeyCaps keys="mod+z"/>" undoes."
  </p>
}
