import widgets/toasts
import ./foreman { Foreman }
import ./game { game }
import ./grid { GridSheet }
import ./map { MapSheet }
import ./notes { Notes }
import ./wall { Wall }

view Page() {
  live play = game(:hamlet, 1)

  <main class="light desk">
    <div class="desk-map"><Wall play={@play}/><MapSheet play={@play}/></div>
    <div class="desk-notes"><Notes play={@play}/></div>
    <div class="desk-grid"><GridSheet play={@play}/><Foreman play={@play}/></div>
    <toasts.ToastList/>
  </main>
}
