// The Undo that's offered after a license is amended, renewed or removed.
import widgets/toasts
import ../rules/ledger { Conflict, License }
import ../state/book { NotPutBack, StorageFailure }
import ./warnings { conflict_reason, storage_reason }

pub type Change =
  | amendment(original: License, amended: License)
  | renewal(License)
  | removal(License)

// Tells her of a change, and waits until she has undone it or let it stand. A refused Undo stays on
// offer until she dismisses it, since it may hold the only copy of a license or its old terms.
pub fn offer_undo(message: Str, change: Change) {
  if not await toasts.show_with_button(message, "Undo") { return }
  while try_to_undo(change) is some(reason) {
    refusal = "{cannot_undo(change)}, since {reason}."
    if not await toasts.show_with_button(refusal, "Try again", kind: :error, duration: 0s) {
      return
    }
  }
}

// Gives the reason if it's refused.
fn try_to_undo(change: Change) -> Text? {
  undo(change) catch refusal {
    return match refusal {
      Conflict(conflict) => conflict_reason(conflict)
      NotPutBack(:taken) => "a newer license clashes with it"
      NotPutBack(:listed_on_other_terms) => "it's listed already, on other terms"
      StorageFailure(failure) => storage_reason(failure)
    }
  }

  none
}

fn undo(change: Change) {
  match change {
    :amendment(original, amended) => book.replace(amended, original)
    :renewal(license) => book.withdraw(license)
    :removal(license) => book.put_back(license)
  }
}

fn cannot_undo(change: Change) -> Text {
  match change {
    :amendment(_, amended) => "The amendment for {amended.client} can't be undone"
    :renewal(license) => "The renewal for {license.client} can't be undone"
    :removal(license) => "{license.client} can't be put back"
  }
}
