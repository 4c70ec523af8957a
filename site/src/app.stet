// A card game in which your hand is the lake behind a dam.
import ./views/controls { Controls }
import ./views/dam { Dam }
import ./views/lake { Lake }
import ./views/map { ValleyMap }

view Page() {
  <main class="dark">
    <h1>"A Hand Like a Reservoir"</h1>
    <div class="board-frame">
      <div class="board">
        <Lake/>
        <Dam/>
        <ValleyMap/>
      </div>
    </div>
    <div class="console">
      <Controls/>
    </div>
  </main>
}
