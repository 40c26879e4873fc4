import ./programme { Act }
import ./stage { Scene }

view Page() {
  live puzzle = Act { room: :hall, number: 1 }.puzzle()

  <main class="dark" style.width="700px">
    <Scene crowd={@puzzle.crowd} holds={@puzzle.secret}/>
  </main>
}
