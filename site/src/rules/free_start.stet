// Finding the first day on which a refused request could begin, and the last on which it could end.
import ./ledger { Ledger }
import ./period { Day, Period }
import ./rights { Rights }

// Whether the same request, for the same number of days, could be granted from this start.
pub spec fn is_free(ledger: Ledger, request: Rights, start: Day) -> Bool {
  period = request.period.starting(start) else return false
  every license in ledger.licenses {
    not Rights { ..request, period }.clashes_with(license.rights)
  }
}

// The earliest free period that begins on `from` or later.
pub fn earliest_free(ledger: Ledger, request: Rights, from: Day) -> Period? {
  claim if result is some(found) {
    found.first >= from
      and found.days() == request.period.days()
      and is_free(ledger, request, found.first)
  }

  claim every start: Day {
    if start >= from and is_free(ledger, request, start) {
      result is some(found) and found.first <= start
    }
  }

  var candidate: Int = from
  loop {
    invariant candidate >= from
    invariant every start: Day {
      if from <= start < candidate { not is_free(ledger, request, start) }
    }

    moved = Rights { ..request, period: try request.period.starting(candidate) }
    blocker = ledger.licenses.first_where(license => moved.clashes_with(license.rights))
      else return moved.period

    // Any start up to the blocker's last day would meet it too.
    candidate = blocker.rights.period.last + 1
  }
}

// Whether the same request, from the same first day, could be granted through this last day.
pub spec fn is_free_through(ledger: Ledger, request: Rights, last: Day) -> Bool {
  if last < request.period.first { return false }
  period = Period { first: request.period.first, last }
  every license in ledger.licenses {
    not Rights { ..request, period }.clashes_with(license.rights)
  }
}

// The request's days up to its first clash, or none if its first day is taken.
pub fn free_part(ledger: Ledger, request: Rights) -> Period? {
  claim if result is some(found) {
    found.first == request.period.first and is_free_through(ledger, request, found.last)
  }

  claim every last: Day {
    if last <= request.period.last and is_free_through(ledger, request, last) {
      result is some(found) and last <= found.last
    }
  }

  blocker = ledger.clashes(request).min_by(it => it.rights.period.first) else return request.period
  (first, taken) = (request.period.first, blocker.rights.period.first)
  if taken <= first { none } else { Period { first, last: taken - 1 } }
}
