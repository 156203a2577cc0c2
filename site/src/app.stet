// The page: it picks a puzzle by its address, and lays it out on the desk.
import router
import site
import storage
import widgets/dialog
import widgets/shortcuts { Command }
import widgets/toasts
import ./ending { Ending, go_to_ending }
import ./foreman { Foreman }
import ./game { game }
import ./grid { GridSheet }
import ./map { MapSheet }
import ./masthead { Masthead }
import ./notes { Notes }
import ./progress { Progress, PuzzleId }
import ./saving { Direction }
import ./wall { Wall }

const config = site.Config { base: "./" }

// Clear rubs out an unsolved puzzle's marks only after the player has said yes.
claim before game.game.rub_out_marks() { dialog.confirm returned true }

live progress = storage.slot("progress", Progress {})

live addressed = PuzzleId.parse(router.query("size") else "", router.query("no") else "")
live current = @addressed else @progress.value.last_opened

// The address always names the puzzle, so that it can be sent to a friend.
task keep_place {
  restart on @addressed

  id = @current
  @progress.change(it => it.record_opened(id))
  if @addressed is not none { return }

  if router.query("size") is not none or router.query("no") is not none {
    toasts.show("That link names no puzzle.")
  }

  router.replace(id.address())
}

const commands = [
  Command { id: Direction.undo, label: "Undo", keys: "mod+z" },
  Command { id: Direction.redo, label: "Redo", keys: "mod+shift+z" },
]

// Only the outermost element hears every key, so it hands each shortcut on to the desk.
view Page() {
  var listener = shortcuts.Listener()
  var pressed: Direction? = none

  <div class="light room" on.keydown={@pressed = @listener.press(event, commands)}>
    <Masthead id={@current} progress={@progress.value}/>
    <Desk key="{@current.level.name} {@current.number}" id={@current} pressed={edit @pressed}/>
    <dialog.ConfirmDialog/>
    <toasts.ToastList/>
  </div>
}

view Desk(id: PuzzleId, edit pressed: Direction?) {
  live play = game(id.level, id.number, on.win: go_to_ending())

  task run_shortcut {
    run while @pressed is some(direction)

    @play.retrace(direction)
    @pressed = none
  }

  task record_win {
    run while @play.is_solved

    solved = id
    @progress.change(it => it.record_solved(solved))
  }

  <title>"{id.level.title} No. {id.number} · The Unmarked Valves"</title>
  <main class="desk">
    <div class="desk-map">
      <Wall play={@play}/>
      <MapSheet play={@play}/>
    </div>
    <div class="desk-notes"><Notes play={@play}/></div>
    // This takes the focus if it's on one of the two cards when the other replaces it.
    <div class="desk-grid" tabindex="-1">
      <GridSheet play={@play}/>
      if @play.is_solved {
        <Ending play={@play} next={@progress.value.next_after(id)}/>
      } else {
        <Foreman play={@play}/>
      }
    </div>
  </main>
}
