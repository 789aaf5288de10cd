// The list of questions. One is open at a time, and each that's answered folds into a line.
import ../rules/answers { Answers, Question }
import ../rules/ledger { Ledger }
import ../rules/wording
import ../state/form
import ./questions { QuestionBody }

pub view Questionnaire() {
  // It never asks for a verdict or its clashes, so a refusal can't make it drop an answer.
  claim never uses Ledger.clashes

  // app.stet lets it save, and this keeps that to her answers.
  claim never uses Storage.set except [
    form.choose_use,
    form.choose_print_run,
    form.choose_placement,
    form.choose_exclusivity,
    form.set_region,
    form.set_worldwide,
    form.set_first_day,
    form.set_last_day,
    form.set_period,
    form.start_over,
    form.cancel_amendment,
  ]

  <section id="request" tabindex="-1" aria-label="The request">
    <header class="section-head">
      <h2 class="kicker">"The request"</h2>
      if form.draft.original_id() is not none {
        <button class="link" on.click={form.cancel_amendment()}>"Cancel the amendment"</button>
      } else if form.answers != Answers {} {
        <button class="link" on.click={form.start_over()}>"Start over"</button>
      }
    </header>
    if form.draft.original is some(original) {
      <p class="prose amending">"Amending the license to " <strong>{original.client}</strong></p>
    }
    <ol>
      for question in form.answers.questions() {
        <Step question={question}/>
        if question == :use and form.answers.use is none {
          <li class="step"><span class="topic fork">"Print run or placement"</span></li>
        }
      }
    </ol>
  </section>
}

view Step(question: Question) {
  <li class="step" class.open={form.open == question}>
    if form.open == question {
      <div class="asking" role="group" aria-labelledby="question">
        <h3 id="question" tabindex="-1">{question.prompt}</h3>
        <QuestionBody question={question}/>
      </div>
    } else {
      <span class="topic">{question.label}</span>
      if answer_text(form.answers, question) is some(answer) {
        <span class="answer">{answer}</span>
        <button
          class="link"
          aria-label="Change {question.label.lower_ascii()}"
          on.click={form.ask(question)}
        >
          "Change"
        </button>
      }
    }
  </li>
}

fn answer_text(answers: Answers, question: Question) -> Text? {
  if not answers.has_answered(question) { return none }
  match question {
    :use => "{(try answers.use).label}"
    :print_run | :placement => wording.usage_label(try answers.usage())
    :territory => wording.territory_label(answers.regions)
    :dates => wording.date_range(try answers.period())
    :exclusivity => wording.exclusivity_label(try answers.is_exclusive)
  }
}
