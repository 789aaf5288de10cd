import ./examples { exclusive, ledger_of, license, non_exclusive }

test "a refusal names every clash, and changes nothing" {
  var ledger = ledger_of([
    non_exclusive("2027-01-01", "2027-03-31"),
    exclusive("2027-01-01", "2027-12-31", territory: [:asia]),
    exclusive("2027-05-01", "2027-05-31"),
  ])

  clashes: List<License> = [ledger.licenses[0], ledger.licenses[2]]
  late = license("Late", exclusive("2027-03-01", "2027-06-30"))
  expect ledger.clashes(late.rights) == clashes
  expect ledger.grant(late) fails Taken { .. }
  expect ledger.licenses.size == 3
}

test "removing a license frees its rights" {
  june = exclusive("2027-06-01", "2027-06-30")
  var ledger = ledger_of([june, exclusive("2027-07-01", "2027-07-31")])
  expect ledger.remove("0")
  expect not ledger.remove("0")
  ledger.grant(license("Next", june))
  expect ledger.licenses.map(held => held.client) == ["1", "Next"]
}

test "a license is only taken for one that's listed if more than its id matches" {
  first = license("Pier", non_exclusive("2027-06-01", "2027-06-30"))
  var ledger = Ledger()
  for next in [first, first, License { ..first, client: "Harbor" }] { ledger.grant_once(next) }
  expect ledger.licenses.map(held => held.client) == ["Pier", "Harbor"]
}

test "a saved ledger that was edited to hold a clash can't be read" {
  june = non_exclusive("2027-06-01", "2027-06-30")
  saved = json.encode(ledger_of([june, june]))
  expect json.try_decode<Ledger>(saved) == ledger_of([june, june])
  expect json.try_decode<Ledger>(saved.replace("false", "true")) is none
}

test "nor can one with an empty territory, or with dates out of order" {
  june = exclusive("2027-06-01", "2027-06-30")
  saved = json.encode(ledger_of([june]))
  expect json.try_decode<Ledger>(saved.replace(`["europe"]`, "[]")) is none
  expect json.try_decode<Ledger>(saved.replace("{june.period.last}", "0")) is none
}

test "any ledger reads back as it was saved" (licenses: List<License>) {
  var ledger = Ledger()
  for next in licenses {
    ledger.grant(next) catch _ { continue }
  }

  expect json.try_decode<Ledger>(json.encode(ledger)) == ledger
}

test "a license is replaced in its place, and doesn't clash with itself" {
  var ledger =
    ledger_of([exclusive("2027-06-01", "2027-06-30"), exclusive("2027-08-01", "2027-08-31")])
  (june, august) = (copy ledger.licenses[0], copy ledger.licenses[1])
  longer = License { ..june, client: "Pier", rights: exclusive("2027-06-01", "2027-07-31"), fee: 7 }
  expect ledger.replace(june, longer) is none
  expect ledger.licenses == [longer, august]
  expect ledger.replace(longer, june) is none
  expect ledger.licenses == [june, august]
}

test "nothing is replaced if the license has gone or changed, or would clash with its client's other" {
  june = license("Pier", exclusive("2027-06-01", "2027-06-30"))
  august = License { ..june, id: "second", rights: exclusive("2027-08-01", "2027-08-31") }
  var ledger = Ledger()
  for next in [june, august] { ledger.grant(next) }

  too_long = License { ..june, rights: exclusive("2027-06-01", "2027-08-01") }
  expect ledger.replace(june, too_long) == :taken
  expect ledger.replace(License { ..june, fee: 99 }, june) == :changed
  expect ledger.replace(License { ..june, id: "gone" }, june) == :missing
  expect ledger.licenses == [june, august]
}

test "a license is withdrawn only as it stands" {
  var ledger =
    ledger_of([exclusive("2027-06-01", "2027-06-30"), exclusive("2027-07-01", "2027-07-31")])
  (june, july) = (copy ledger.licenses[0], copy ledger.licenses[1])
  expect ledger.withdraw(License { ..july, fee: 99 }) == :changed
  expect ledger.licenses == [june, july]
  expect ledger.withdraw(july) is none
  expect ledger.withdraw(july) == :missing
  expect ledger.licenses == [june]
}
