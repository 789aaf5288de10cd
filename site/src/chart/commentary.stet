// What the chart says about the answers so far: its headline, and the note on each license.
import ../rules/answers { Answers }
import ../rules/ledger { Ledger }
import ../rules/period { Day, Period }
import ../rules/rights { Rights }
import ../rules/verdict { Offer }
import ../rules/wording { day_count, listed, short_date, territory_in_prose }

// How a license stands toward the request. A period holds the days that the two share.
pub type Standing =
  | being_amended
  | other_use
  | other_territory(Period?)
  | other_dates
  | coexists(Period)
  | clashes(Period)
  | undecided

// A note's leader line points at the start of `day`.
pub data Note { day: Int, text: Text }

pub fn standing(answers: Answers, held: Rights, is_being_amended: Bool = false) -> Standing {
  // The chart marks just the clashes that the refusal names.
  claim if answers.request() is some(request) {
    (result is :clashes(_)) == (not is_being_amended and request.clashes_with(held))
  }

  if is_being_amended { return :being_amended }
  use = answers.use else return :undecided
  if use != held.use() { return :other_use }
  if answers.regions.is_empty() { return :undecided }

  shared = answers.period()?.shared_with(held.period)
  if not answers.regions.any(it => held.territory.has(it)) { return :other_territory(shared) }
  provisional = answers.provisional_request() else return :undecided
  days = shared else return :other_dates
  if provisional.clashes_with(held) { :clashes(days) } else { :coexists(days) }
}

pub fn Standing.is_ruled_out(self) -> Bool { self is :other_use | :other_territory(_) }

pub fn Standing.note(self, answers: Answers, held: Rights, today: Day) -> Note? {
  match self {
    :being_amended => note_amid(held.period, "As it stands")
    :clashes(days) => {
      regions = territory_in_prose(held.regions_among(answers.regions))
      note_amid(days, "Clashes for {day_count(days)} in {regions}")
    }
    :coexists(days) if answers.is_exclusive is none =>
      note_amid(days, "An exclusive would clash here")
    :coexists(days) => note_amid(days, "Overlaps, but neither is exclusive")
    :other_territory(some(days)) => note_amid(days, "Same days, but another territory")
    :undecided if held.is_exclusive and held.period.has(today) => {
      left = Period { first: today, last: held.period.last }
      note_amid(left, "Exclusive now, with {day_count(left)} to run")
    }
    else => none
  }
}

fn note_amid(days: Period, text: Str) -> Note { Note { day: days.first + days.days() / 2, text } }

pub fn offer_caption(offer: Offer, today: Day) -> Text {
  (word, day) = match offer {
    :start(period) => ("from", period.first)
    :last_day(period) => ("through", period.last)
  }

  caption = "It would fit {word} {short_date(day)}"
  if day < today { "{caption}, which is already past" } else { caption }
}

pub fn headline(answers: Answers, ledger: Ledger) -> Text {
  use = answers.use else return overview(ledger)
  standings = ledger.licenses.map(license => standing(answers, license.rights))
  provisional = answers.provisional_request() else {
    rivals = standings.count(it => not it.is_ruled_out())
    if rivals == 0 { return "No license could stand in the way" }
    return "{rivals.with_noun("{use.name} license", "{use.name} licenses")} could stand in the way"
  }

  clients = ledger.clashes(provisional).map(license => license.client)
  if clients.size > 2 { return "The request runs into {clients.size} licenses" }
  if clients.size > 0 {
    return "The request runs into {listed(Set.of(clients).keys())}"
  }

  if standings.any(it => it is :coexists(_)) {
    return "These dates are free, though not for an exclusive"
  }

  "Nothing stands in the way of these dates"
}

fn overview(ledger: Ledger) -> Text {
  if ledger.licenses.is_empty() { return "Every right is still yours to grant" }
  exclusives = ledger.licenses.count(license => license.rights.is_exclusive)
  "{ledger.licenses.size.with_noun("license", "licenses")} granted so far, {exclusives} exclusive"
}
