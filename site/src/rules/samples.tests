import ./examples { date }

test "all six samples can be granted, on whichever day she first visits" {
  for today in date("2027-01-01").through(date("2030-12-31")) {
    expect sample_ledger(today).licenses.size == 6
  }
}
