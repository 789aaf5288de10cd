// Saving an amendment in place of its license.
import widgets/toasts
import ../rules/ledger { License }
import ../state/book
import ../state/form
import ./warnings { conflict_reason, say_unreadable, say_unsaved }

pub fn save(original: License, amended: License) {
  match book.replace(original, amended) {
    :replaced => {
      form.finish_amendment()
      toasts.show("Amended the license to {amended.client}.")
    }
    :refused(conflict) =>
      toasts.show("Nothing was changed, since {conflict_reason(conflict)}.", kind: :error)
    :unreadable => say_unreadable()
    :unsaved => say_unsaved()
  }
}
