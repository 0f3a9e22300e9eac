// The page: the tank with its tools, and a panel beside it.
import widgets/dialog
import widgets/shortcuts
import widgets/toasts
import widgets/tooltips
import ./page/book
import ./page/controls
import ./page/drawer { Notebook }
import ./page/frames
import ./page/goal { Goal }
import ./page/help { Help }
import ./page/panel
import ./page/stage { Stage }

// An entry is only removed on a yes.
claim before book.remove(_) { dialog.confirm returned true }

view Page() {
  var listener = shortcuts.Listener()

  <main
    class="workshop dark"
    on.keydown={
      if @listener.press(event, controls.commands) is some(chosen) { controls.run(chosen) }
    }
  >
    <header>
      <h1>"The Copper Plating Bath"</h1>
      <controls.Designs has_work={frames.has_work}/>
      <Help/>
    </header>
    <Stage/>
    <footer><controls.Tools can_undo={frames.can_undo}/></footer>
    <aside>
      if frames.latest is some(readings) {
        <panel.Loupes survey={readings.survey}/>
        <Goal nanometers={readings.progress} silver={frames.silver}/>
        <panel.Profile samples={readings.samples} evenness={readings.survey?.evenness()}/>
        <panel.AdviceLine advice={readings.advice} limits={controls.limits}/>
      }
      <controls.Supply seconds={frames.latest?.seconds else 0}/>
      <Notebook/>
      if frames.latest is some(readings) { <panel.Ledger tally={readings.tally}/> }
    </aside>
    <dialog.ConfirmDialog/>
    <tooltips.Tooltips/>
    <toasts.ToastList/>
  </main>
}
