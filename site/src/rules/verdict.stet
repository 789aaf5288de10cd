// The answer to a complete request: a fee, or a refusal with the dates that would work.
import ./answers { Answers, start_of_year_1000 }
import ./fee { Fee, fee_for }
import ./free_start { earliest_free, is_free }
import ./ledger { Ledger, License }
import ./period { Day, Period }
import ./rights { Rights }

// `later` is the earliest free period from the start that was asked for. `sooner` is the earliest
// from today, if that begins before the request does.
pub data Refusal { clashes: List<License>, later: Period?, sooner: Period? }

pub type Verdict = quoted(Fee) | refused(Refusal)

pub fn decide(ledger: Ledger, request: Rights, today: Day) -> Verdict {
  claim (result is :refused(_)) == any held in ledger.licenses { request.clashes_with(held.rights) }
  claim if result is :quoted(fee) { fee == fee_for(request) }
  claim if result is :refused(refusal) {
    refusal.clashes == ledger.clashes(request)
      and refusal.later == earliest_free(ledger, request, request.period.first)
  }

  clashes = ledger.clashes(request)
  if clashes.is_empty() { return :quoted(fee_for(request)) }
  later = earliest_free(ledger, request, request.period.first)
  :refused(Refusal { clashes, later, sooner: free_before(ledger, request, today) })
}

fn free_before(ledger: Ledger, request: Rights, today: Day) -> Period? {
  period = try earliest_free(ledger, request, today)
  if period.first < request.period.first { period } else { none }
}

// The sooner offer is the earliest free start from today that's before the one that was asked for.
pub proof fn sooner_offer_is_the_earliest(ledger: Ledger, request: Rights, today: Day) {
  spec verdict = decide(ledger, request, today)

  claim if verdict is :refused(refusal) and refusal.sooner is some(offer) {
    today <= offer.first < request.period.first
      and offer.days() == request.period.days()
      and is_free(ledger, request, offer.first)
  }

  // It's made whenever there's such a start, and passes over none.
  claim if verdict is :refused(refusal) {
    every start: Day {
      if today <= start < request.period.first and is_free(ledger, request, start) {
        refusal.sooner is some(offer) and offer.first <= start
      }
    }
  }
}

// She never offers a client other dates, only to have to refuse those too.
pub proof fn offered_dates_are_quoted(ledger: Ledger, request: Rights, today: Day, period: Period) {
  claim if decide(ledger, request, today) is :refused(refusal)
      and (refusal.later == period or refusal.sooner == period) {
    decide(ledger, Rights { ..request, period }, today) == :quoted(fee_for(request))
  }
}

// Taking an offer loses none of her answers. They make the same request, on the dates offered.
pub proof fn taking_an_offer_keeps_the_request(
  answers: Answers,
  ledger: Ledger,
  today: Day,
  offer: Period,
) {
  require today >= start_of_year_1000
  claim if answers.request() is some(request)
      and decide(ledger, request, today) is :refused(refusal)
      and (refusal.later == offer or refusal.sooner == offer) {
    after_taking(answers, offer).request() == Rights { ..request, period: offer }
  }
}

spec fn after_taking(answers: Answers, offer: Period) -> Answers {
  var moved = answers
  moved.set_period(offer)
  moved
}
