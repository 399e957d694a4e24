import widgets/shortcuts { Command }
import widgets/toasts
import widgets/tooltips
import ./address { AddressKeeper }
import ./rules/desk { Desk }
import ./session
import ./views/chart { Chart }
import ./views/controls { MeasureStep, MinimumStep, RateStep, RecordsStep }
import ./views/export_menu { ExportMenu }
import ./views/featuring { Featuring }
import ./views/grip
import ./views/offer
import ./views/options
import ./views/player_card
import ./views/players_table { FactCheck }
import ./views/span_ends
import ./views/span_picker { SeasonsStep }
import ./views/toolbars { HistoryButtons, StyleButtons }
import ./words/headline
import ./work { Work }

// Only the controls can change her choices, her style or who's featured, and each only in its own
// way. So nothing else does, such as an export, looking a man up or a task that's added later.
claim never uses Desk.pick except [options.Option, offer.OfferCard, Work.drag_to]

claim never uses Desk.accept except [offer.OfferCard]

claim never uses Desk.restore except [
  Desk.pick,
  Work.step_back,
  Work.step_forward,
  address.open_link,
]

claim never uses Work.drag_to except [span_ends.ask_for]
claim never uses span_ends.ask_for except [span_picker.Slider, span_ends.move_end]
claim never uses span_ends.move_end except [span_picker.YearList]
claim never uses session.end_drag except [grip.end_unless_held]
claim never uses Work.cancel_drag except [grip.cancel]
claim never uses grip.cancel except [span_picker.Slider, span_picker.YearList]
claim never uses Work.step_back except [HistoryButtons, run]
claim never uses Work.step_forward except [HistoryButtons, run]
claim never uses Work.restyle except [StyleButtons]
claim never uses Work.feature except [player_card.FeatureButton, Featuring]
claim never uses Work.new except [session.current]

type Shortcut = undo | redo | decline

const commands: List<Command<Shortcut>> = [
  Command { id: :undo, label: "Undo", keys: "mod+z" },
  Command { id: :redo, label: "Redo", keys: "mod+shift+z" },
  Command { id: :decline, label: "Leave the offer", keys: "escape" },
]

fn run(shortcut: Shortcut) {
  claim before Work.step_back(_) { shortcut == :undo }
  claim before Work.step_forward(_) { shortcut == :redo }

  match shortcut {
    :undo => session.step_back()
    :redo => session.step_forward()
    :decline => session.decline_offer()
  }
}

view Page() {
  var keys = shortcuts.Listener()

  <div
    class="page"
    on.keydown={if @keys.press(event, commands) is some(shortcut) { run(shortcut) }}
  >
    <header class="masthead">
      <h1>"Fair Leaderboard Builder"</h1>
      <p>
        "Only comparisons that the old records can support. "
        "Press a locked option to see what would free it."
      </p>
      <HistoryButtons/>
    </header>
    <main>
      <div class="workbench">
        <div class="controls">
          <MeasureStep/>
          <SeasonsStep/>
          <RateStep/>
          <MinimumStep/>
          <RecordsStep/>
          // Where the chart is below the controls, this keeps its headline in sight.
          <button class="plain ticker" on.click={Window.scroll_into_view("proof")}>
            {headline.headline(session.chart)}<small>"See the chart ↓"</small>
          </button>
        </div>
        // The tabindex keeps the focus here when "Clear" goes.
        <div id="proof" class="proof" tabindex="-1">
          <div class="toolbar"><StyleButtons/><ExportMenu/></div>
          <Featuring/>
          <Chart drawing={session.picture} label="The chart"/>
        </div>
      </div>
      <FactCheck/>
    </main>
    <AddressKeeper/>
    <toasts.ToastList/>
    <tooltips.Tooltips/>
  </div>
}
