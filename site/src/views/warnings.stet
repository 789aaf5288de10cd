// What she's told when her licenses can't be read, saved or amended.
import widgets/dialog
import widgets/toasts
import ../rules/ledger { Conflict }
import ../state/book { StorageFailure }
import ../state/form

// What has become of the license that she's amending, if it no longer stands as it did.
pub fn change_to_original() -> Conflict? { (try book.ledger).change_to(try form.draft.original) }

pub view StorageWarning() {
  if book.ledger is none {
    <div class="alert danger" role="alert">
      <div class="row">
        "Your saved licenses couldn't be read, so no request can be quoted."
        <button class="small end" on.click={ask_to_start_new_list()}>"Start a new list"</button>
      </div>
    </div>
  } else if change_to_original() is some(conflict) {
    <p class="alert danger" role="alert">
      "This amendment can't be saved, since {conflict_reason(conflict)}. Your answers are kept."
      if conflict == :changed { " To start from its new terms, open it and amend it again." }
    </p>
  } else if book.has_save_failed {
    <p class="alert danger" role="alert">
      "This browser couldn't save your licenses, so they're as they were. "
      "Its storage may be full or turned off."
    </p>
  }
}

action ask_to_start_new_list() {
  skip if running

  is_sure = await dialog.confirm(
    "Give up the licenses that can't be read?",
    detail: "The new list is empty. Quotes will ignore your old licenses until you record them again.",
    accept: "Give them up",
    is_destructive: true,
  )
  if is_sure and not book.start_new_list() { say_nothing_changed(storage_reason(:unsaved)) }
}

pub table conflict_reason(conflict: Conflict) -> Str {
  :missing => "the license has been removed"
  :changed => "the license has changed"
  :taken   => "another license now clashes with those terms"
}

pub table storage_reason(failure: StorageFailure) -> Str {
  :unreadable => "your saved licenses couldn't be read"
  :unsaved    => "this browser couldn't save your licenses"
}

pub fn say_nothing_changed(reason: Str) {
  toasts.show("Nothing was changed, since {reason}.", kind: :error)
}
