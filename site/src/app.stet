import widgets/toasts
import ./views/outcome { Outcome }
import ./views/questionnaire { Questionnaire }

view Page() {
  <main class="sheet">
    <h1>"Photo License Quote"</h1>
    <div class="desk">
      <div>
        <Questionnaire/>
        <Outcome/>
      </div>
    </div>
    <toasts.ToastList/>
  </main>
}
