// What she has entered, and the question that's open. Each tab has its own, which outlast a reload.
import storage
import time { Date }
import ../rules/answers { Answers, Question }
import ../rules/draft { Draft, amendment_to }
import ../rules/ledger { License }
import ../rules/period { Askable }
import ../rules/rights { Placement, PrintRun, Region, Use }
import ./drag

// A request has three slots only because its parts were added one at a time, and a tab that's
// reloaded into a new version has to find them. An amendment came later, and is one whole Draft.
live saved_answers = storage.slot("answers", Answers {}, area: :session)
live saved_client = storage.slot<Text>("client", "", area: :session)
live saved_fee = storage.slot<Text>("agreed_fee", "", area: :session)

// While there's an amendment, the slots above aren't touched, which is how they're set aside.
live saved_amendment = storage.slot<Draft?>("amendment", none, area: :session)

// What a reload would bring back.
live saved = @saved_amendment.value else Draft {
  answers: @saved_answers.value,
  client: @saved_client.value,
  agreed_fee: @saved_fee.value,
}

// What the page shows. It differs from `saved` only while a drag is on other dates.
pub live draft = if drag.dates is some(dates) { @saved.with_period(dates) } else { @saved }
pub live answers = @draft.answers
pub var open: Question? = @answers.next_question()

// This ends any drag, so the drag's dates last only if they're in `next`.
fn save(take next: Draft) {
  drag.cancel()
  if next.original is not none {
    @saved_amendment.set(next)
    return
  }

  @saved_fee.set(next.agreed_fee)
  @saved_answers.set(next.answers)
  @saved_client.set(next.client)
}

// She can type while a finger drags the bar. An answer or a fee is meant for the dates that she
// sees, so these two build on `draft`, and save the drag's dates as well.
fn change(make_change: fn(edit Answers)) {
  var next = copy @answers
  make_change(edit next)
  save(@draft.with_answers(next))
}

pub fn set_agreed_fee(typed: Str) { save(Draft { ..@draft, agreed_fee: typed }) }

// These two build on `saved`, since a drag empties the agreed fee in `draft`. Neither a name nor
// the dates that she has already should cost her that fee.
pub fn set_client(name: Str) { save(Draft { ..@saved, client: name }) }

pub fn set_period(period: Askable) { save(@saved.with_period(period)) }

pub fn ask(question: Question) {
  @open = question
  Window.focus("question")
}

// Goes on to the first question that has no answer, or else to the outcome.
pub fn advance() {
  @open = @answers.next_question()
  Window.focus(if @open is none { "outcome" } else { "question" })
}

pub fn start_over() {
  save(Draft {})
  advance()
}

// Clears a request that has become a license. It has its own name so that app.stet can say when.
pub fn finish() { start_over() }

// This drops an unfinished amendment, unless it's to the same license on the same terms.
pub fn amend(license: License) {
  if @draft.original != license { save(amendment_to(license)) }
  @open = @answers.next_question()
  Window.focus("request")
  Window.scroll_to("request")
}

pub fn cancel_amendment() {
  drag.cancel()
  @saved_amendment.set(none)
  advance()
}

// Like `finish`, this has its own name so that app.stet can say when.
pub fn finish_amendment() { cancel_amendment() }

pub fn choose_use(use: Use) {
  change(it => it.use = use)
  advance()
}

pub fn choose_print_run(print_run: PrintRun) {
  change(it => it.print_run = print_run)
  advance()
}

pub fn choose_placement(placement: Placement) {
  change(it => it.placement = placement)
  advance()
}

pub fn choose_exclusivity(is_exclusive: Bool) {
  change(it => it.is_exclusive = is_exclusive)
  advance()
}

pub fn set_region(region: Region, is_chosen: Bool) {
  change(it => it.set_region(region, is_chosen))
}

pub fn set_worldwide(is_chosen: Bool) {
  change(it => it.regions = Region.all.filter(_ => is_chosen))
}

pub fn set_first_day(date: Date?) { change(it => it.first_day = date) }

pub fn set_last_day(date: Date?) { change(it => it.last_day = date) }
