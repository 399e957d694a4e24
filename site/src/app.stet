import widgets/tooltips
import ./session
import ./views/chart { Chart }
import ./views/controls { MeasureStep, MinimumStep, RateStep }
import ./views/span_picker { SeasonsStep }

view Page() {
  <div class="page" on.keydown.escape={session.decline_offer()}>
    <header class="masthead">
      <h1>"Fair Leaderboard Builder"</h1>
      <p>
        "Only comparisons that the old records can support. "
        "Press a locked option to see what would free it."
      </p>
    </header>
    <main>
      <div class="workbench">
        <div class="controls">
          <MeasureStep/>
          <SeasonsStep/>
          <RateStep/>
          <MinimumStep/>
        </div>
        <div class="proof">
          <Chart drawing={session.picture} label="The chart"/>
        </div>
      </div>
    </main>
    <tooltips.Tooltips/>
  </div>
}
