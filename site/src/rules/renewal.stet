// Granting a client the same again.
import unicode
import ./ledger { Ledger, License }
import ./period { Period }
import ./rights { Region, Rights }

// Why a license wasn't renewed. A period is the one that its renewal would have had.
pub type NotRenewed = missing | too_late | already_renewed(Period) | taken(Period, List<License>)

// This is none if it would run off the calendar.
fn renewal_of(license: License, new_id: Str) -> License? {
  period = try license.rights.period.following()
  License { ..license, id: new_id, rights: Rights { ..license.rights, period } }
}

// She may have recorded it by hand, with other capitals, or the regions ticked in another order.
fn is_same_deal(one: License, other: License) -> Bool {
  one.rights == Rights { ..other.rights, territory: one.rights.territory }
    and Region.all.all(it => one.rights.territory.has(it) == other.rights.territory.has(it))
    and unicode.name_key(one.client) == unicode.name_key(other.client)
}

// Returns the license that it adds.
pub fn add_renewal(edit ledger: Ledger, id: Str, new_id: Str) -> License {
  license = ledger.find(id) else fail NotRenewed.missing
  renewal = renewal_of(license, new_id) else fail NotRenewed.too_late
  period = renewal.rights.period

  // This comes first, since an exclusive would also clash with its earlier renewal.
  if ledger.licenses.any(it => is_same_deal(it, renewal)) {
    fail NotRenewed.already_renewed(period)
  }

  ledger.grant(renewal) catch taken { fail NotRenewed.taken(period, taken.clashes) }
  renewal
}
