// What she has entered, and the question that's open. Each tab has its own, which outlast a reload.
import storage
import time { Date }
import ../rules/answers { Answers, Askable, Question }
import ../rules/draft { Draft, amendment_to }
import ../rules/ledger { License }
import ../rules/rights { Placement, PrintRun, Region, Use }

live saved_answers = storage.slot("answers", Answers {}, area: :session)
live saved_client = storage.slot<Text>("client", "", area: :session)
live saved_fee = storage.slot<Text>("agreed_fee", "", area: :session)

// While there's an amendment, the slots above aren't touched, which is how they're set aside.
live amendment = storage.slot<Draft?>("amendment", none, area: :session)

live kept = @amendment.value else Draft {
  answers: @saved_answers.value,
  client: @saved_client.value,
  agreed_fee: @saved_fee.value,
}

// The dates that she's trying by a drag. The page shows them, and what's kept stays as it was. Any
// change to that ends the trial.
pub var trial: Askable? = none

pub live draft = if @trial is some(period) { @kept.with_period(period) } else { @kept }
pub live answers = @draft.answers
pub var open: Question? = @answers.next_question()

fn keep(take next: Draft) {
  end_trial()
  if next.original is not none {
    @amendment.set(next)
    return
  }

  @saved_fee.set(next.agreed_fee)
  @saved_answers.set(next.answers)
  @saved_client.set(next.client)
}

fn change(make_change: fn(edit Answers)) {
  var next = copy @answers
  make_change(edit next)
  keep(@draft.with_answers(next))
}

pub fn set_client(name: Str) { keep(Draft { ..@kept, client: name }) }

pub fn set_agreed_fee(typed: Str) { keep(Draft { ..@draft, agreed_fee: typed }) }

pub fn ask(question: Question) {
  @open = question
  Window.focus("question")
}

// Goes on to the first question that has no answer, or else to the outcome.
pub fn advance() {
  @open = @answers.next_question()
  Window.focus(if @open is none { "outcome" } else { "question" })
}

pub fn start_over() {
  keep(Draft {})
  advance()
}

// Clears a request that has become a license. It has its own name so that app.stet can say when.
pub fn finish() { start_over() }

// This drops an unfinished amendment, unless it's to the same license on the same terms.
pub fn amend(license: License) {
  if @draft.original != license { keep(amendment_to(license)) }
  @open = @answers.next_question()
  Window.focus("request")
  Window.scroll_to("request")
}

pub fn cancel_amendment() {
  end_trial()
  @amendment.set(none)
  advance()
}

// Like `finish`, this has its own name so that app.stet can say when.
pub fn finish_amendment() { cancel_amendment() }

pub fn choose_use(use: Use) {
  change(it => it.use = use)
  advance()
}

pub fn choose_print_run(print_run: PrintRun) {
  change(it => it.print_run = print_run)
  advance()
}

pub fn choose_placement(placement: Placement) {
  change(it => it.placement = placement)
  advance()
}

pub fn choose_exclusivity(is_exclusive: Bool) {
  change(it => it.is_exclusive = is_exclusive)
  advance()
}

pub fn set_region(region: Region, is_chosen: Bool) {
  change(it => it.set_region(region, is_chosen))
}

pub fn set_worldwide(is_chosen: Bool) {
  change(it => it.regions = Region.all.filter(_ => is_chosen))
}

pub fn set_first_day(date: Date?) { change(it => it.first_day = date) }

pub fn set_last_day(date: Date?) { change(it => it.last_day = date) }

pub fn set_period(period: Askable) { keep(@kept.with_period(period)) }

pub fn try_period(period: Askable) { @trial = period }

pub fn end_trial() { @trial = none }
