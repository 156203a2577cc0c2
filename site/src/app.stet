import ./game { game }
import ./map { TownMap }

view Page() {
  live play = game(:hamlet, 1)

  <main class="light">
    <section class="paper"><TownMap play={@play}/></section>
  </main>
}
