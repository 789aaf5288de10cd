import ./examples { dates, exclusive, ledger_of, license, non_exclusive }

test "a renewal is added with the same client, terms and fee" {
  var ledger = ledger_of([exclusive("2027-06-01", "2027-06-30")])
  june = copy ledger.licenses[0]
  july = License { id: "new", client: "0", rights: exclusive("2027-07-01", "2027-07-31"), fee: 100 }
  expect add_renewal(edit ledger, "0", "new") == july
  expect ledger.licenses == [june, july]
}

// Gives the reason, or none if the license was renewed.
fn refusal(ledger: Ledger, id: Str) -> NotRenewed? {
  var next = copy ledger
  _ = add_renewal(edit next, id, "new") catch reason {
    expect next == ledger
    return reason
  }

  none
}

test "a license that has gone, or would run off the calendar, isn't renewed" {
  expect refusal(Ledger(), "0") == :missing
  expect refusal(ledger_of([exclusive("9999-12-01", "9999-12-20")]), "0") == :too_late
}

test "a renewal that would clash names each license in its way" {
  ledger = ledger_of([
    exclusive("2027-06-01", "2027-06-30"),
    non_exclusive("2027-07-31", "2027-08-05"),
    exclusive("2027-07-01", "2027-07-31", territory: [:asia]),
    exclusive("2027-07-01", "2027-07-01"),
  ])
  expect refusal(ledger, "0")
    == :taken(dates("2027-07-01", "2027-07-31"), [ledger.licenses[1], ledger.licenses[3]])
}

test "it's already renewed at any fee, whatever the capitals or the order of the regions" {
  june = license("Café", exclusive("2027-06-01", "2027-06-30", territory: [:europe, :asia]))
  july = license("CAFÉ", exclusive("2027-07-01", "2027-07-31", territory: [:asia, :europe]))
  var ledger = Ledger()
  for next in [june, License { ..july, fee: 7 }] { ledger.grant(next) }
  expect refusal(ledger, "Café") == :already_renewed(july.rights.period)
}

test "a license that differs in its client, or in any one term, isn't the renewal" {
  july = non_exclusive("2027-07-01", "2027-07-31")
  others = [
    license("Harbor", july),
    license("0", Rights { ..july, usage: :advertising(:outdoor) }),
    license("0", Rights { ..july, territory: [:europe, :asia] }),
    license("0", non_exclusive("2027-07-02", "2027-07-31")),
    license("0", non_exclusive("2027-07-01", "2027-08-01")),
    license("0", Rights { ..july, is_exclusive: true }),
  ]
  other = License { ..others[each(0..6)], id: "other" }
  var ledger = ledger_of([non_exclusive("2027-06-01", "2027-06-30")])
  ledger.grant(other)
  if other.rights.is_exclusive {
    expect refusal(ledger, "0") == :taken(july.period, [other])
  } else {
    expect refusal(ledger, "0") is none
  }
}
