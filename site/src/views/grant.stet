// Recording a quote that the client has accepted, so that later requests are checked against it.
import page
import widgets/toasts
import ../rules/ledger { License, Taken }
import ../state/book { StorageFailure }
import ../state/form
import ./amendment
import ./warnings { change_to_original, say_nothing_changed, storage_reason }

pub view GrantForm() {
  live is_ready = form.draft.license("") is not none and change_to_original() is none

  <form class.roomy={form.draft.original is not none} on.submit={submit()}>
    <h3 class="kicker">"If they accept"</h3>
    <input
      aria-label="Client's name"
      placeholder="Client's name"
      value={form.draft.client}
      on.input={form.set_client(value)}
    />
    <button class="primary" disabled={not @is_ready}>
      if form.draft.original_id() is none { "Record as granted" } else { "Save the amendment" }
    </button>
  </form>
}

fn submit() {
  license = form.draft.license(page.uuid()) else return
  match form.draft.original {
    some(original) => amendment.save(original, license)
    none => record(license)
  }
}

fn record(license: License) {
  book.grant(license) catch refusal {
    match refusal {
      Taken(_) =>
        toasts.show("Another tab has just granted rights that clash with these.", kind: :error)
      StorageFailure(failure) => say_nothing_changed(storage_reason(failure))
    }

    return
  }

  toasts.show("Added {license.client} to your licenses.")
  form.finish()
}
