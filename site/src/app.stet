import widgets/dialog
import widgets/toasts
import widgets/tooltips
import ./views/chart { Chart }
import ./views/masthead { Masthead }
import ./views/stripes { Stripes }
import ./views/verdict { Verdict }
import ./views/zoom_controls { ZoomControls }

view Page() {
  <div class="page">
    <Masthead/>
    <main>
      <Verdict/>
      <section class="timeline" aria-label="Timeline">
        <Stripes/>
        <div class="row toolbar"><ZoomControls/></div>
        <Chart/>
      </section>
    </main>
    <dialog.ConfirmDialog/>
    <toasts.ToastList/>
    <tooltips.Tooltips/>
  </div>
}
