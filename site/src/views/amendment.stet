// Saving an amendment in place of its license, and undoing that.
import widgets/toasts
import ../rules/ledger { License }
import ../state/book
import ../state/form
import ./warnings { conflict_reason, offer_to_try_again, say_unreadable, say_unsaved }

pub action save(original: License, amended: License) {
  overlap if running

  match book.replace(original, amended) {
    :replaced => {
      form.finish_amendment()
      if await toasts.show_with_button("Amended the license to {amended.client}.", "Undo") {
        await undo(original, amended)
      }
    }
    :refused(conflict) =>
      toasts.show("Nothing was changed, since {conflict_reason(conflict)}.", kind: :error)
    :unreadable => say_unreadable()
    :unsaved => say_unsaved()
  }
}

// This is the only copy of the old terms, so if they're refused, they stay on offer.
fn undo(original: License, amended: License) {
  loop {
    reason = match book.replace(amended, original) {
      :replaced => return
      :refused(conflict) => conflict_reason(conflict)
      :unreadable => "your saved licenses couldn't be read"
      :unsaved => "this browser couldn't save your licenses"
    }

    message = "The amendment for {amended.client} can't be undone, since {reason}."
    if not await offer_to_try_again(message) { return }
  }
}
