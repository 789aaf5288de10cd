// The one verdict on her request, which both the chart and the outcome show.
import ../rules/verdict { Verdict, decide }
import ./book
import ./form
import ./today

// This is none while the request is unfinished, or her licenses can't be read.
pub live verdict = decide_now()

fn decide_now() -> Verdict? {
  (ledger, request) = (try book.ledger, try form.answers.request())
  decide(ledger, request, today.date.day_number(), original_id: form.draft.original_id())
}
