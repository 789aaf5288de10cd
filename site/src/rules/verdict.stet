// The answer to a complete request: a fee, or a refusal with the dates that would work.
import ./answers { Answers }
import ./fee { Fee, fee_for }
import ./free_start { earliest_free, free_part, is_free, is_free_through }
import ./ledger { Ledger, License }
import ./period { Day, Period, start_of_year_1000 }
import ./rights { Rights }

// `later` is the earliest free period from the start that was asked for. `sooner` is the earliest
// from today, if that begins before the request does. `shorter` is only offered for an amendment,
// and runs from the first day that was asked for to the latest last day that's free.
pub data Refusal { clashes: List<License>, later: Period?, sooner: Period?, shorter: Period? }

// Free dates, which give the request another start or an earlier last day.
pub type Offer = start(Period) | last_day(Period)

pub fn Offer.period(self) -> Period {
  match self {
    :start(period) | :last_day(period) => period
  }
}

pub fn Refusal.offers(self) -> List<Offer> {
  var offers = List<Offer>()
  if @shorter is some(period) { offers.push(:last_day(period)) }
  if @sooner is some(period) { offers.push(:start(period)) }
  if @later is some(period) { offers.push(:start(period)) }
  offers
}

pub type Verdict = quoted(Fee) | refused(Refusal)

pub fn decide(ledger: Ledger, request: Rights, today: Day, original_id: Str? = none) -> Verdict {
  spec rivals = ledger.apart_from(original_id)
  claim (result is :refused(_)) == any held in rivals.licenses { request.clashes_with(held.rights) }
  claim if result is :quoted(fee) { fee == fee_for(request) }
  claim if result is :refused(refusal) {
    refusal.clashes == rivals.clashes(request)
      and refusal.later == earliest_free(rivals, request, request.period.first)
  }

  others = ledger.apart_from(original_id)
  clashes = others.clashes(request)
  if clashes.is_empty() { return :quoted(fee_for(request)) }
  later = earliest_free(others, request, request.period.first)
  shorter = if original_id is none { none } else { free_part(others, request) }
  :refused(Refusal { clashes, later, sooner: free_before(others, request, today), shorter })
}

fn free_before(ledger: Ledger, request: Rights, today: Day) -> Period? {
  period = try earliest_free(ledger, request, today)
  if period.first < request.period.first { period } else { none }
}

// A new request is checked against every license, and an amendment against every one but its own.
pub proof fn only_the_original_is_ignored(ledger: Ledger, request: Rights, today: Day, id: Str) {
  claim ledger.apart_from(none) == ledger
  claim (decide(ledger, request, today, original_id: id) is :refused(_))
    == any i, held in ledger.licenses {
      ledger.position_of(id) != i and request.clashes_with(held.rights)
    }
}

// The sooner offer is the earliest free start from today that's before the one that was asked for.
pub proof fn sooner_offer_is_the_earliest(
  ledger: Ledger,
  request: Rights,
  today: Day,
  original_id: Str?,
) {
  spec verdict = decide(ledger, request, today, original_id: original_id)
  spec others = ledger.apart_from(original_id)

  claim if verdict is :refused(refusal) and refusal.sooner is some(offer) {
    today <= offer.first < request.period.first
      and offer.days() == request.period.days()
      and is_free(others, request, offer.first)
  }

  // It's made whenever there's such a start, and passes over none.
  claim if verdict is :refused(refusal) {
    every start: Day {
      if today <= start < request.period.first and is_free(others, request, start) {
        refusal.sooner is some(offer) and offer.first <= start
      }
    }
  }
}

// The last day that's offered is the latest free one, and is offered whenever there is one.
pub proof fn last_day_offered_is_the_latest(ledger: Ledger, request: Rights, today: Day, id: Str) {
  spec verdict = decide(ledger, request, today, original_id: id)

  claim if verdict is :refused(refusal) and refusal.shorter is some(period) {
    period.first == request.period.first
      and decide(ledger, Rights { ..request, period }, today, original_id: id) is :quoted(_)
  }

  claim if verdict is :refused(refusal) {
    every last: Day {
      if is_free_through(ledger.apart_from(id), request, last) {
        refusal.shorter is some(offer) and last <= offer.last
      }
    }
  }
}

// She never offers a client other dates, only to have to refuse those too.
pub proof fn offered_dates_are_quoted(
  ledger: Ledger,
  request: Rights,
  today: Day,
  original_id: Str?,
  period: Period,
) {
  claim if decide(ledger, request, today, original_id: original_id) is :refused(refusal)
      and (refusal.later == period or refusal.sooner == period) {
    decide(ledger, Rights { ..request, period }, today, original_id: original_id)
      == :quoted(fee_for(request))
  }
}

// Taking an offer loses none of her answers. They make the same request, on the dates offered.
pub proof fn taking_an_offer_keeps_the_request(
  answers: Answers,
  ledger: Ledger,
  today: Day,
  original_id: Str?,
  offer: Period,
) {
  require today >= start_of_year_1000
  claim if answers.request() is some(request)
      and decide(ledger, request, today, original_id: original_id) is :refused(refusal)
      and (refusal.later == offer or refusal.sooner == offer or refusal.shorter == offer) {
    after_taking(answers, offer).request() == Rights { ..request, period: offer }
  }
}

spec fn after_taking(answers: Answers, offer: Period) -> Answers {
  var moved = answers
  moved.set_period(offer)
  moved
}
