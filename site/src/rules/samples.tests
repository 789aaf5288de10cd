import ./examples { date }

test "all six samples can be granted, on whichever day she first visits" {
  for today in date("2027-01-01").through(date("2030-12-31")) {
    expect sample_ledger(today).licenses.size == 6
  }
}

test "samples from any two visits share an id only if they're the same license" (a: u16, b: u16) {
  for one in sample_ledger(Date.from_day_number(a)).licenses {
    for other in sample_ledger(Date.from_day_number(b)).licenses {
      expect (one.id == other.id) == (one == other)
    }
  }
}
