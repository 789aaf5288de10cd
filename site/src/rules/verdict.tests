import ./examples { date, dates, day, exclusive, ledger_of }
import ./samples { sample_ledger }

// In the US & Canada, Halden holds January to August 2027, and Aster January to June 2028.
fn verdict_on(first: Str, last: Str, original_id: Str? = none) -> Verdict {
  request = exclusive(first, last, territory: [:north_america])
  decide(sample_ledger(date("2027-03-10")), request, day("2027-03-10"), original_id: original_id)
}

test "a request that fills the gap between two exclusives is quoted" {
  expect verdict_on("2027-09-01", "2027-12-31") is :quoted(fee) and fee.total == 2250
}

test "one more day has to wait for both to end" {
  :refused(refusal) = verdict_on("2027-08-31", "2027-12-31") else panic("it was quoted")
  expect refusal.clashes.map(license => license.client) == ["Halden Outdoor"]
  expect refusal.later == dates("2028-07-01", "2028-10-31") and refusal.sooner is none
}

test "a gap before the dates that were asked for is offered too" {
  :refused(refusal) = verdict_on("2028-02-01", "2028-02-10") else panic("it was quoted")
  expect refusal.later == dates("2028-07-01", "2028-07-10")
  expect refusal.sooner == dates("2027-09-01", "2027-09-10")
}

fn sooner_offer_on(today: Str) -> Period? {
  ledger = ledger_of([exclusive("2027-06-10", "2027-06-30")])
  :refused(refusal) =
    decide(ledger, exclusive("2027-06-08", "2027-06-10"), day(today)) else panic("it was quoted")
  refusal.sooner
}

test "a sooner offer may begin today, even on the day before the request, but never in the past" {
  expect sooner_offer_on("2027-06-01") == dates("2027-06-01", "2027-06-03")
  expect sooner_offer_on("2027-06-07") == dates("2027-06-07", "2027-06-09")
  expect sooner_offer_on("2027-06-08") is none
  expect sooner_offer_on("2027-08-01") is none
}

fn verdict_on_halden(first: Str, last: Str) -> Verdict {
  verdict_on(first, last, original_id: "halden-{day("2027-01-01")}")
}

expect verdict_on_halden("2027-01-01", "2027-12-31") is :quoted(fee) and fee.total == 2700

test "a refused amendment names only the others, and offers the latest free last day" {
  :refused(refusal) = verdict_on_halden("2027-01-01", "2028-03-31") else panic("it was quoted")
  expect refusal.clashes.map(license => license.client) == ["Aster Airlines"]
  expect refusal.later?.first == day("2028-07-01")
  expect refusal.shorter == dates("2027-01-01", "2027-12-31")
}

test "the starts that an amendment is offered may be on its own days" {
  expect verdict_on_halden("2028-02-01", "2028-02-10") is :refused(refusal)
    and refusal.sooner == dates("2027-03-10", "2027-03-19")

  aster = verdict_on("2027-08-01", "2028-06-30", original_id: "aster-{day("2028-01-01")}")
  expect aster is :refused(refusal) and refusal.later?.first == day("2027-09-01")
}

test "each offer says whether it's of a start or a last day" {
  ledger = ledger_of([exclusive("2027-06-08", "2027-06-10"), exclusive("2027-06-11", "2027-06-30")])
  longer = exclusive("2027-06-08", "2027-06-11")
  :refused(refusal) =
    decide(ledger, longer, day("2027-06-01"), original_id: "0") else panic("it was quoted")
  expect refusal.offers() == [
    :last_day(dates("2027-06-08", "2027-06-10")),
    :start(dates("2027-06-01", "2027-06-04")),
    :start(dates("2027-07-01", "2027-07-04")),
  ]
}

test "a new request isn't offered a last day" {
  expect verdict_on("2027-12-01", "2028-03-31") is :refused(refusal) and refusal.shorter is none
}
