// Renewing a license, and undoing that.
import page
import widgets/toasts
import ../rules/ledger { License }
import ../rules/renewal { NotRenewed }
import ../rules/wording { date_range, dollars, listed }
import ../state/book
import ./warnings { conflict_reason, offer_to_try_again, say_unreadable, say_unsaved }

pub action renew(license: License) {
  overlap if running

  // What she has entered changes only by being saved, and this saves nothing but her licenses.
  claim never uses Storage.set except [book.save]

  match book.renew(license.id, page.uuid()) {
    :renewed(added) => {
      deal = "{added.client} for {date_range(added.rights.period)}, at {dollars(added.fee)}"
      if await toasts.show_with_button("Renewed {deal}.", "Undo") { await undo(added) }
    }
    :refused(reason) =>
      toasts.show(explanation(license.client, reason), kind: :error, duration: 10s)
    :unreadable => say_unreadable()
    :unsaved => say_unsaved()
  }
}

fn explanation(client: Str, reason: NotRenewed) -> Text {
  match reason {
    :missing => "{client} can't be renewed, since {conflict_reason(:missing)}."
    :too_late => "{client} can't be renewed, since the renewal would end after December 31, 9999."
    :already_renewed(period) => "{client} is already renewed for {date_range(period)}."
    :taken(period, clashes) => {
      rivals = listed(clashes.map(it => "{it.client} ({date_range(it.rights.period)})"))
      "{client} can't be renewed for {date_range(period)}, since that clashes with {rivals}."
    }
    :already_held(period, licenses) => {
      dates = listed(licenses.map(it => date_range(it.rights.period)))
      "{client} can't be renewed for {date_range(period)},"
        + " since they already hold some of those rights for {dates}."
    }
  }
}

fn undo(added: License) {
  loop {
    reason = match book.withdraw(added) {
      :withdrawn => return
      :refused(conflict) => conflict_reason(conflict)
      :unreadable => "your saved licenses couldn't be read"
      :unsaved => "this browser couldn't save your licenses"
    }

    message = "The renewal for {added.client} can't be undone, since {reason}."
    if not await offer_to_try_again(message) { return }
  }
}
