import widgets/dialog
import widgets/toasts
import widgets/tooltips
import ./state/pointing
import ./views/chart { Chart }
import ./views/masthead { Masthead }
import ./views/stripes { Stripes }
import ./views/verdict { Verdict }
import ./views/zoom_controls { ZoomControls }

view Page() {
  <div class="page" on.keydown.escape={pointing.cancel()}>
    <Masthead/>
    <main>
      <Verdict/>
      <section class="timeline" aria-label="Timeline">
        <Stripes/>
        <div class="row toolbar"><ZoomControls/></div>
        <Chart/>
      </section>
    </main>
    <dialog.ConfirmDialog/>
    <toasts.ToastList/>
    <tooltips.Tooltips/>
  </div>
}
