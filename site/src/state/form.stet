// Her answers so far, and the question that's open. Each tab has its own, which outlast a reload.
import storage
import time { Date }
import ../rules/answers { Answers, Question }
import ../rules/period { Period }
import ../rules/rights { Placement, PrintRun, Region, Use }

live saved = storage.slot("answers", Answers {}, area: :session)

pub live answers = @saved.value
pub var open: Question? = @answers.next_question()

// Who is asking. It's only needed to record a license.
live saved_client = storage.slot<Text>("client", "", area: :session)
pub live client = @saved_client.value

pub fn set_client(name: Str) { @saved_client.set(name) }

pub fn ask(question: Question) {
  @open = question
  Window.focus("question")
}

// Goes on to the first question that has no answer, or else to the outcome.
pub fn advance() {
  @open = @answers.next_question()
  Window.focus(if @open is none { "outcome" } else { "question" })
}

pub fn start_over() {
  @saved.set(Answers {})
  set_client("")
  advance()
}

// Clears a request that has become a license. It has its own name so that app.stet can say when.
pub fn finish() { start_over() }

pub fn choose_use(use: Use) {
  @saved.change(it => it.use = use)
  advance()
}

pub fn choose_print_run(print_run: PrintRun) {
  @saved.change(it => it.print_run = print_run)
  advance()
}

pub fn choose_placement(placement: Placement) {
  @saved.change(it => it.placement = placement)
  advance()
}

pub fn choose_exclusivity(is_exclusive: Bool) {
  @saved.change(it => it.is_exclusive = is_exclusive)
  advance()
}

pub fn set_region(region: Region, is_chosen: Bool) {
  @saved.change(it => it.set_region(region, is_chosen))
}

pub fn set_worldwide(is_chosen: Bool) {
  @saved.change(it => it.regions = Region.all.filter(_ => is_chosen))
}

pub fn set_first_day(date: Date?) { @saved.change(it => it.first_day = date) }

pub fn set_last_day(date: Date?) { @saved.change(it => it.last_day = date) }

pub fn set_period(period: Period) { @saved.change(it => it.set_period(period)) }
