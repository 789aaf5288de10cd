import ./examples { dates, exclusive, ledger_of, license, non_exclusive }

test "a renewal is added with the same client, terms and fee" {
  var ledger = ledger_of([exclusive("2027-06-01", "2027-06-30")])
  june = copy ledger.licenses[0]
  july = License { id: "new", client: "0", rights: exclusive("2027-07-01", "2027-07-31"), fee: 100 }
  expect add_renewal(edit ledger, "0", "new") == july
  expect ledger.licenses == [june, july]
}

// Gives the reason, or none if the license was renewed.
fn refusal(ledger: Ledger, id: Str) -> NotRenewed? {
  var next = copy ledger
  _ = add_renewal(edit next, id, "new") catch reason {
    expect next == ledger
    return reason
  }

  none
}

test "a license that has gone, or would run off the calendar, isn't renewed" {
  expect refusal(Ledger(), "0") == :missing
  expect refusal(ledger_of([exclusive("9999-12-01", "9999-12-20")]), "0") == :too_late
}

test "a renewal that would clash names each license in its way" {
  ledger = ledger_of([
    exclusive("2027-06-01", "2027-06-30"),
    non_exclusive("2027-07-31", "2027-08-05"),
    exclusive("2027-07-01", "2027-07-31", territory: [:asia]),
    exclusive("2027-07-01", "2027-07-01"),
  ])
  expect refusal(ledger, "0")
    == :taken(dates("2027-07-01", "2027-07-31"), [ledger.licenses[1], ledger.licenses[3]])
}

test "it's already renewed at any fee, whatever the capitals or the order of the regions" {
  june = license("Café", exclusive("2027-06-01", "2027-06-30", territory: [:europe, :asia]))
  july = license("CAFÉ", exclusive("2027-07-01", "2027-07-31", territory: [:asia, :europe]))
  var ledger = Ledger()
  for next in [june, License { ..july, fee: 7 }] { ledger.grant(next) }
  expect refusal(ledger, "Café") == :already_renewed(july.rights.period)
}

// Renews client 0's June in Europe, beside other licenses.
fn refusal_beside(others: [License]) -> NotRenewed? {
  var ledger = ledger_of([non_exclusive("2027-06-01", "2027-06-30")])
  for other in others { ledger.grant(other) }
  refusal(ledger, "0")
}

fn own(rights: Rights) -> License { License { ..license("0", rights), id: "other" } }

test "another client, use, placement, region or day is another sale" {
  july = non_exclusive("2027-07-01", "2027-07-31")
  others = [
    license("Harbor", july),
    own(Rights { ..july, usage: :editorial(:small) }),
    own(Rights { ..july, usage: :advertising(:outdoor) }),
    own(Rights { ..july, territory: [:asia] }),
    own(non_exclusive("2027-08-01", "2027-08-31")),
  ]
  expect refusal_beside([others[each(0..5)]]) is none
}

test "a renewal that the client holds in part is refused, and names each such license" {
  july = non_exclusive("2027-07-01", "2027-07-31")
  held = [
    own(Rights { ..july, territory: [:europe, :asia] }),
    own(non_exclusive("2027-07-02", "2027-07-31")),
    own(non_exclusive("2027-07-01", "2027-08-01")),
    own(non_exclusive("2027-07-31", "2027-08-31")),
    own(non_exclusive("2027-06-15", "2027-07-01")),
  ]
  for one in held {
    expect refusal_beside([one]) == :already_held(july.period, [one])
  }

  expect refusal_beside(held + [license("Harbor", july)]) == :already_held(july.period, held)
}

test "an earlier renewal or a clash is given ahead of what the client holds in part" {
  july = non_exclusive("2027-07-01", "2027-07-31")
  part = own(non_exclusive("2027-07-01", "2027-07-10"))
  expect refusal_beside([part, own(july)]) == :already_renewed(july.period)
  rival = license("Harbor", exclusive("2027-07-20", "2027-07-31"))
  expect refusal_beside([part, rival]) == :taken(july.period, [rival])
  same_but_exclusive = own(Rights { ..july, is_exclusive: true })
  expect refusal_beside([same_but_exclusive]) == :taken(july.period, [same_but_exclusive])
}
