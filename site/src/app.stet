import widgets/dialog
import widgets/toasts
import ./views/chart { Chart }
import ./views/masthead { Masthead }
import ./views/verdict { Verdict }

view Page() {
  <div class="page">
    <Masthead/>
    <main>
      <Verdict/>
      <Chart/>
    </main>
    <dialog.ConfirmDialog/>
    <toasts.ToastList/>
  </div>
}
