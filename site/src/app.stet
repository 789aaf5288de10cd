import widgets/dialog
import widgets/toasts
import ./chart/timeline { Timeline }
import ./state/book
import ./views/licenses { Licenses }
import ./views/masthead { Masthead }
import ./views/outcome { Outcome }
import ./views/questionnaire { Questionnaire }
import ./views/warnings { StorageWarning }

view Page() {
  <main class="sheet">
    <Masthead/>
    <StorageWarning/>
    <div class="desk">
      <Questionnaire/>
      <Timeline/>
      <Outcome/>
    </div>
    <Licenses/>
    <dialog.ConfirmDialog/>
    <toasts.ToastList/>
  </main>
}
