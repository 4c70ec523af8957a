// A card game in which your hand is the lake behind a dam.
import widgets/dialog
import widgets/tooltips
import ./views/calendar { Calendar }
import ./views/controls { Controls }
import ./views/dam { Dam }
import ./views/lake { Lake }
import ./views/map { ValleyMap }
import ./views/preview_chart { PreviewChart }
import ./views/scoreboard { Census, Scoreboard }

view Page() {
  <main class="dark">
    <header class="masthead">
      <h1>"A Hand Like a Reservoir"</h1>
      <Scoreboard/>
    </header>
    <Calendar/>
    <div class="board-frame">
      <div class="board">
        <Lake/>
        <Dam/>
        <ValleyMap/>
        <Census/>
      </div>
    </div>
    <div class="console">
      <Controls/>
      <PreviewChart/>
    </div>
    <dialog.ConfirmDialog/>
    <tooltips.Tooltips/>
  </main>
}
