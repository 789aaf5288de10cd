import ./examples { date }
import ./verdict { decide }

test "all six samples can be granted, on whichever day she first visits" {
  for today in date("2027-01-01").through(date("2030-12-31")) {
    expect sample_ledger(today).licenses.size == 6
  }
}

test "samples from any two visits share an id only if they're the same license" (a: u16, b: u16) {
  for one in sample_ledger(Date.from_day_number(a)).licenses {
    for other in sample_ledger(Date.from_day_number(b)).licenses {
      expect (one.id == other.id) == (one == other)
    }
  }
}

test "README.md's example has the same fees and clash, on whichever day she first visits" {
  for today in date("2027-01-01").through(date("2030-12-31")) {
    (ledger, day) = (sample_ledger(today), today.day_number())
    period = months_from(today, 3) else panic("it's off the calendar")
    one = Rights {
      usage: :advertising(:outdoor),
      territory: [:latin_america],
      period,
      is_exclusive: true,
    }

    expect decide(ledger, one, day) is :quoted(fee) and fee.total == 6500

    both = Rights { ..one, territory: [:latin_america, :north_america] }
    :refused(refusal) = decide(ledger, both, day) else panic("it was quoted")
    expect refusal.clashes.map(license => license.client) == ["Halden Outdoor"]
    expect refusal.later?.first == today.with_day(1).plus_months(6)?.day_number()
    expect refusal.sooner is none and fee_for(both).total == 7800
  }
}
