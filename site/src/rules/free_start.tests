import ./examples { dates, day, exclusive, ledger_of, non_exclusive }

test "a gap is used if the request just fits, and skipped if it's a day short" {
  // The later license comes first, since a ledger isn't in order of date.
  ledger = ledger_of([exclusive("2027-05-11", "2027-05-31"), exclusive("2027-04-01", "2027-04-30")])
  from = day("2027-04-05")
  expect earliest_free(ledger, exclusive("2027-04-05", "2027-04-14"), from)
    == dates("2027-05-01", "2027-05-10")
  expect earliest_free(ledger, exclusive("2027-04-05", "2027-04-15"), from)
    == dates("2027-06-01", "2027-06-11")
}

test "only an exclusive request has to wait for a non-exclusive license" {
  ledger =
    ledger_of([exclusive("2027-04-01", "2027-04-30"), non_exclusive("2027-05-01", "2027-05-31")])
  from = day("2027-04-05")
  expect earliest_free(ledger, non_exclusive("2027-04-05", "2027-04-05"), from)?.first
    == day("2027-05-01")
  expect earliest_free(ledger, exclusive("2027-04-05", "2027-04-05"), from)?.first
    == day("2027-06-01")
}

test "an empty ledger is free at once" {
  request = exclusive("2027-04-05", "2027-04-14")
  expect earliest_free(Ledger(), request, request.period.first) == request.period
}

test "nothing is free after a license that runs to the end of the calendar" {
  ledger = ledger_of([exclusive("2027-01-01", "9999-12-31")])
  expect earliest_free(ledger, exclusive("2027-04-05", "2027-04-14"), day("2027-04-05")) is none
}

test "the free part ends before the earliest clash, and may be one day or nothing" {
  ledger = ledger_of([exclusive("2027-05-11", "2027-05-31"), exclusive("2027-04-01", "2027-04-30")])
  expect free_part(ledger, exclusive("2027-03-31", "9999-12-31"))
    == dates("2027-03-31", "2027-03-31")
  expect free_part(ledger, exclusive("2027-05-01", "2027-05-11"))
    == dates("2027-05-01", "2027-05-10")
  expect free_part(ledger, exclusive(each("2027-04-01", "2027-04-30"), "2027-06-30")) is none
}
