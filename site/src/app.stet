import widgets/dialog
import widgets/toasts
import ./chart/timeline { Timeline }
import ./state/book
import ./state/form
import ./views/double_press { DoublePressGuard }
import ./views/licenses { Licenses }
import ./views/masthead { Masthead }
import ./views/outcome { Outcome }
import ./views/questionnaire { Questionnaire }
import ./views/warnings { StorageWarning }

// A refusal keeps her answers. Outside the questionnaire, the page can only move their dates,
// begin an amendment, or clear them once a license has been granted or amended.
claim before form.finish() { book.grant returned _ }
claim before form.finish_amendment() { book.replace returned _ }

// Licenses that can't be read are never saved over, unless she agrees to give them up.
claim before book.save(_) { book.read_now returned some(_) }
claim before book.save_samples() { book.read_now returned some(_) }
claim before book.start_new_list() { dialog.confirm returned true }

// No change costs her more than one license: of any two, at least one is kept.
claim before book.save(list) {
  any book.read_now returned some(held) {
    every one in held.licenses {
      every other in held.licenses {
        one.id == other.id or list.licenses.has(one) or list.licenses.has(other)
      }
    }
  }
}

// Her answers and licenses change only by being saved, so there's no way around those rules.
claim never uses Storage.set except [
  Questionnaire,
  form.set_period,
  form.set_client,
  form.set_agreed_fee,
  form.finish,
  form.amend,
  form.finish_amendment,
  book.save,
  book.save_samples,
  book.start_new_list,
]

view Page() {
  <main class="sheet">
    <Masthead/>
    <StorageWarning/>
    <div class="desk">
      <Questionnaire/>
      if book.ledger is some(ledger) { <Timeline ledger={ledger}/> }
      <Outcome/>
    </div>
    if book.ledger is some(ledger) { <Licenses ledger={ledger}/> }
    <dialog.ConfirmDialog/>
    <toasts.ToastList/>
    <DoublePressGuard/>
  </main>
}
