import ./game { game }
import ./map { MapSheet }
import ./notes { Notes }

view Page() {
  live play = game(:hamlet, 1)

  <main class="light desk">
    <div class="desk-map"><MapSheet play={@play}/></div>
    <div class="desk-notes"><Notes play={@play}/></div>
  </main>
}
