import widgets/dialog
import widgets/shortcuts
import widgets/toasts
import widgets/tooltips
import ./state/commands
import ./state/pointing
import ./views/chart { Chart }
import ./views/legend { Legend }
import ./views/masthead { Masthead }
import ./views/method { Method }
import ./views/ranking_panel { RankingPanel }
import ./views/records_panel { RecordsPanel }
import ./views/spells_panel { SpellsPanel }
import ./views/stripes { Stripes }
import ./views/toolbar { Toolbar }
import ./views/verdict { Verdict }

view Page() {
  var listener = shortcuts.Listener()

  fn press(key: KeyEvent) {
    if key.key == "Escape" { pointing.cancel() }
    if @listener.press(key, commands.all) is some(action) { commands.run(action) }
  }

  <div id="top" class="page" on.keydown={press(event)}>
    <Masthead/>
    <main>
      <Verdict/>
      <section class="timeline" aria-label="Timeline">
        <Stripes/>
        <Toolbar/>
        <Chart/>
        <Legend/>
      </section>
      <RankingPanel/>
      <SpellsPanel/>
      <RecordsPanel/>
    </main>
    <Method/>
    <dialog.ConfirmDialog/>
    <toasts.ToastList/>
    <tooltips.Tooltips/>
  </div>
}
