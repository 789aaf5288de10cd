// Renewing a license.
import page
import widgets/toasts
import ../rules/ledger { License }
import ../rules/renewal { NotRenewed }
import ../rules/wording { date_range, dollars, listed }
import ../state/book { StorageFailure }
import ./undo { offer_undo }
import ./warnings { conflict_reason, say_nothing_changed, storage_reason }

pub action renew(license: License) {
  overlap if running

  // What she has entered changes only by being saved, and this saves nothing but her licenses.
  claim never uses Storage.set except [book.save]

  added = book.renew(license.id, page.uuid()) catch refusal {
    match refusal {
      NotRenewed(reason) =>
        toasts.show(explanation(license.client, reason), kind: :error, duration: 10s)
      StorageFailure(failure) => say_nothing_changed(storage_reason(failure))
    }

    return
  }

  deal = "{added.client} for {date_range(added.rights.period)}, at {dollars(added.fee)}"
  await offer_undo("Renewed {deal}.", :renewal(added))
}

fn explanation(client: Str, reason: NotRenewed) -> Text {
  match reason {
    :missing => "{client} can't be renewed, since {conflict_reason(:missing)}."
    :too_late => "{client} can't be renewed, since the renewal would end after December 31, 9999."
    :already_renewed(period) => "{client} is already renewed for {date_range(period)}."
    :taken(period, clashes) => {
      rivals = listed(clashes.map(it => "{it.client} ({date_range(it.rights.period)})"))
      "{client} can't be renewed for {date_range(period)}, since that clashes with {rivals}."
    }
    :already_held(period, licenses) => {
      dates = listed(licenses.map(it => date_range(it.rights.period)))
      "{client} can't be renewed for {date_range(period)},"
        + " since they already hold some of those rights for {dates}."
    }
  }
}
