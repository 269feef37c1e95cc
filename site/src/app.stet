import widgets/toasts
import ./views/verdict { Verdict }

view Page() {
  <div class="page">
    <h1>"Century of Daily Weather"</h1>
    <main>
      <Verdict/>
    </main>
    <toasts.ToastList/>
  </div>
}
