import widgets/dialog
import widgets/toasts
import ./chart/timeline { Timeline }
import ./state/book
import ./state/form
import ./views/licenses { Licenses }
import ./views/masthead { Masthead }
import ./views/outcome { Outcome }
import ./views/questionnaire { Questionnaire }
import ./views/warnings { StorageWarning }

// A refusal keeps her answers. They're changed only by saving, and outside the questionnaire the
// page can only move their dates, or clear them once a license has been granted.
claim before form.finish() { book.grant returned :granted }

claim never uses Storage.set except [
  Questionnaire,
  form.set_period,
  form.finish,
  book.grant,
  book.remove,
  book.start_new_list,
  book.keep_the_samples,
]

view Page() {
  <main class="sheet">
    <Masthead/>
    <StorageWarning/>
    <div class="desk">
      <Questionnaire/>
      <Timeline/>
      <Outcome/>
    </div>
    <Licenses/>
    <dialog.ConfirmDialog/>
    <toasts.ToastList/>
  </main>
}
