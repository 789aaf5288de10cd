// Granting a client the same again.
import unicode
import ./ledger { Ledger, License }
import ./period { Day, Period }
import ./rights { Region, Rights }

// Why a license wasn't renewed. A period is the one that its renewal would have had.
pub type NotRenewed =
  | missing
  | too_late
  | already_renewed(Period)
  | taken(Period, List<License>)
  | already_held(Period, List<License>)

// This is none if it would run off the calendar.
fn renewal_of(license: License, new_id: Str) -> License? {
  claim (result is none) == (license.rights.period.following() is none)

  period = try license.rights.period.following()
  License { ..license, id: new_id, rights: Rights { ..license.rights, period } }
}

// This is the same whatever the capitals, the spaces between words, or how an accent was typed.
fn client_key(name: Str) -> Text { unicode.words(unicode.name_key(name)).join(" ") }

fn is_same_client(one: Str, other: Str) -> Bool { client_key(one) == client_key(other) }

// She may have recorded it by hand, with another spelling, or the regions ticked in another order.
fn is_same_deal(one: License, other: License) -> Bool {
  claim result
    == (is_same_client(one.client, other.client)
      and one.rights.usage == other.rights.usage
      and one.rights.period == other.rights.period
      and one.rights.is_exclusive == other.rights.is_exclusive
      and every region: Region {
        one.rights.territory.has(region) == other.rights.territory.has(region)
      })

  claim if result { sells_twice(one, other) }

  one.rights == Rights { ..other.rights, territory: one.rights.territory }
    and Region.all.all(it => one.rights.territory.has(it) == other.rights.territory.has(it))
    and is_same_client(one.client, other.client)
}

// Whether one client would pay twice for a region and a day. Another print run or placement is
// another sale.
fn sells_twice(one: License, other: License) -> Bool {
  claim result
    == (is_same_client(one.client, other.client)
      and one.rights.usage == other.rights.usage
      and any region: Region {
        one.rights.territory.has(region) and other.rights.territory.has(region)
      }
      and any day: Day { one.rights.period.has(day) and other.rights.period.has(day) })

  one.rights.usage == other.rights.usage
    and one.rights.territory.any(it => other.rights.territory.has(it))
    and one.rights.period.overlaps(other.rights.period)
    and is_same_client(one.client, other.client)
}

// Whether one license starts the day after another ends, with the same client, fee and other terms.
pub spec fn renews(renewal: License, license: License) -> Bool {
  renewal.rights.period.first == license.rights.period.last + 1
    and renewal.client == license.client
    and renewal.fee == license.fee
    and renewal.rights.usage == license.rights.usage
    and renewal.rights.territory == license.rights.territory
    and renewal.rights.is_exclusive == license.rights.is_exclusive
}

// Returns the license that it adds.
pub fn add_renewal(edit ledger: Ledger, id: Str, new_id: Str) -> License {
  spec held = old ledger.licenses
  spec found = old ledger.find(id)
  claim never panics
  claim if fails { identical(ledger, old ledger) } else { ledger.licenses == held + [result] }
  claim if succeeds {
    found is some(renewed)
      and renews(result, renewed)
      and result.id == new_id
      and result.rights.period == renewed.rights.period.following()
  }

  claim succeeds
    == (found is some(renewed)
      and renewal_of(renewed, new_id) is some(wanted)
      and every other in held {
        not sells_twice(other, wanted) and not wanted.rights.clashes_with(other.rights)
      })

  // Renew never sells a client a region and a day that they hold already, for the same print run or
  // placement.
  claim if succeeds {
    every other in held {
      if is_same_client(other.client, result.client) and other.rights.usage == result.rights.usage {
        every region: Region {
          every day: Day {
            not (other.rights.allows(result.rights.use(), region, day)
              and result.rights.allows(result.rights.use(), region, day))
          }
        }
      }
    }
  }

  license = ledger.find(id) else fail NotRenewed.missing
  renewal = renewal_of(license, new_id) else fail NotRenewed.too_late
  period = renewal.rights.period

  // Several reasons may apply, and she's given the first. An earlier renewal comes ahead of the
  // others, since it's also held already, and clashes too if it's exclusive.
  if ledger.licenses.any(it => is_same_deal(it, renewal)) {
    fail NotRenewed.already_renewed(period)
  }

  // A clash comes next, since it would refuse these rights even if she recorded them by hand.
  clashes = ledger.clashes(renewal.rights)
  if not clashes.is_empty() { fail NotRenewed.taken(period, clashes) }

  owned = ledger.licenses.filter(it => sells_twice(it, renewal))
  if not owned.is_empty() { fail NotRenewed.already_held(period, owned) }

  ledger.grant(renewal) catch _ { panic("nothing clashes with it") }
  renewal
}
