// Saving an amendment in place of its license.
import ../rules/ledger { Conflict, License }
import ../state/book { StorageFailure }
import ../state/form
import ./undo { offer_undo }
import ./warnings { conflict_reason, say_nothing_changed, storage_reason }

pub action save(original: License, amended: License) {
  overlap if running

  book.replace(original, amended) catch refusal {
    match refusal {
      Conflict(conflict) => say_nothing_changed(conflict_reason(conflict))
      StorageFailure(failure) => say_nothing_changed(storage_reason(failure))
    }

    return
  }

  form.finish_amendment()
  await offer_undo("Amended the license to {amended.client}.", :amendment(original, amended))
}
