import widgets/dialog
import widgets/toasts
import ./views/masthead { Masthead }
import ./views/verdict { Verdict }

view Page() {
  <div class="page">
    <Masthead/>
    <main>
      <Verdict/>
    </main>
    <dialog.ConfirmDialog/>
    <toasts.ToastList/>
  </div>
}
