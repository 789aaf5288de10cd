import widgets/toasts
import ./chart/timeline { Timeline }
import ./views/outcome { Outcome }
import ./views/questionnaire { Questionnaire }

view Page() {
  <main class="sheet">
    <h1>"Photo License Quote"</h1>
    <div class="desk">
      <Questionnaire/>
      <Timeline/>
      <Outcome/>
    </div>
    <toasts.ToastList/>
  </main>
}
