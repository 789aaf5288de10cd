import widgets/toasts
import ./chart/timeline { Timeline }
import ./state/book
import ./views/licenses { Licenses }
import ./views/masthead { Masthead }
import ./views/outcome { Outcome }
import ./views/questionnaire { Questionnaire }

view Page() {
  <main class="sheet">
    <Masthead/>
    <StorageWarning/>
    <div class="desk">
      <Questionnaire/>
      <Timeline/>
      <Outcome/>
    </div>
    <Licenses/>
    <toasts.ToastList/>
  </main>
}

view StorageWarning() {
  if book.has_save_failed {
    <p class="alert danger" role="alert">
      "This browser couldn't save your licenses, so your changes may be lost when you leave."
    </p>
  } else if book.is_unreadable {
    <p class="alert danger" role="alert">
      "Your saved licenses couldn't be read. These are the samples, so don't rely on a quote."
    </p>
  }
}
