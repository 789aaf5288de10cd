// How the questionnaire ends: with a fee and its terms, or with a refusal.
import ../rules/ledger { License }
import ../rules/period { Day, Period }
import ../rules/price { Price }
import ../rules/quote
import ../rules/rights { Rights }
import ../rules/verdict { Refusal }
import ../rules/wording { date_range, day_count, dollars, long_date }
import ../state/decision
import ../state/form
import ../state/today
import ./grant { GrantForm }
import ./terms { CopyButton, Terms }
import ./warnings { change_to_original }

pub view Outcome() {
  request = form.answers.request() else return

  <section id="outcome" tabindex="-1" aria-labelledby="verdict">
    match decision.verdict {
      some(:quoted(fee)) => <Quote request={request} price={form.draft.price(fee)}/>
      some(:refused(refusal)) => <Refused request={request} refusal={refusal}/>
      none => <Unchecked/>
    }
  </section>
}

view Unchecked() {
  <header class="section-head"><h2 id="verdict" class="kicker">"Can't be checked"</h2></header>
  <p class="prose">
    "Until your licenses can be read, there's no telling whether these rights are free. "
    "Your answers are kept."
  </p>
}

view Quote(request: Rights, price: Price) {
  live is_invalid = form.draft.entry() == :invalid

  <header class="section-head"><h2 id="verdict" class="kicker">"Clear to license"</h2></header>
  <dl>
    for i, line in quote.lines(request, price) key i {
      <div class="fee-line">
        <dt>"{line.label} " <span class="hint">{line.rate}</span></dt>
        <dd>{line.figure()}</dd>
      </div>
    }
    <div class="total"><dt>"Fee"</dt><dd class="figure">{dollars(price.total)}</dd></div>
    for line in quote.balance(price) {
      <div class="fee-line balance">
        <dt>{line.label}</dt>
        <dd>
          if line.amount is some(amount) { "{dollars(amount)}" }
        </dd>
      </div>
    }
  </dl>
  <p class="hint">"Each percentage is of all the lines above it."</p>
  <AgreedFeeField is_invalid={@is_invalid}/>
  <h3 class="kicker">"The terms"</h3>
  <Terms rights={request} total={price.total}/>
  <div class="actions">
    <CopyButton
      label="Copy the quote"
      text={quote.as_text(request, price, form.draft.original)}
      disabled={@is_invalid or change_to_original() is not none}
    />
  </div>
  <GrantForm/>
}

view AgreedFeeField(is_invalid: Bool) {
  <div class="agreed">
    <label for="agreed-fee">"Agreed fee"</label>
    <input
      id="agreed-fee"
      inputmode="numeric"
      autocomplete="off"
      placeholder="Optional"
      aria-invalid={is_invalid}
      aria-describedby="fee-mistake"
      value={form.draft.agreed_fee}
      on.input={form.set_agreed_fee(value)}
    />
  </div>
  <p id="fee-mistake" class="hint" aria-live="polite">
    if is_invalid {
      "Give whole dollars from $0 to $9,999,999, or leave it empty."
    }
  </p>
}

view Refused(request: Rights, refusal: Refusal) {
  <header class="section-head refused">
    <h2 id="verdict" class="kicker">"Refused for these dates"</h2>
  </header>
  for license in refusal.clashes { <Clash request={request} license={license}/> }
  if refusal.later is some(later) {
    <h3 class="kicker">
      if refusal.sooner is none { "Earliest free start" } else { "Next free start" }
    </h3>
    <p class="figure free-start">{long_date(later.first)}</p>
    <PastWarning day={later.first}/>
    <p class="hint">"The same {day_count(later)} would end on {long_date(later.last)}."</p>
    <div class="actions">
      <button class="primary" on.click={move_to(later)}>"Quote from that day"</button>
    </div>
  } else {
    <p class="prose">"No later start is free."</p>
  }
  if refusal.sooner is some(sooner) {
    <p class="prose sooner">
      "If they can begin sooner than they asked, the earliest free start is "
      <strong>{long_date(sooner.first)}</strong> "."
    </p>
    <div class="actions">
      <button on.click={move_to(sooner)}>"Quote from the sooner day"</button>
    </div>
  }
  if refusal.shorter is some(shorter) {
    <h3 class="kicker">"Latest free last day"</h3>
    <p class="figure free-end">{long_date(shorter.last)}</p>
    <PastWarning day={shorter.last}/>
    <p class="hint">"It would run for {day_count(shorter)}, from {long_date(shorter.first)}."</p>
    <div class="actions">
      <button on.click={move_to(shorter)}>"Quote through that day"</button>
    </div>
  }
}

view PastWarning(day: Day) {
  if day < today.date.day_number() { <p class="hint past">"That day is already past."</p> }
}

view Clash(request: Rights, license: License) {
  held = license.rights
  shared = held.period.shared_with(request.period) else panic("a clash shares a day")
  regions = wording.territory_in_prose(held.regions_among(request.territory))
  kind = wording.exclusivity_label(held.is_exclusive).lower_ascii()

  <p class="prose clash-reason">
    <strong>{license.client}</strong>
    " holds {kind} {held.use().name} rights in {regions} for {day_count(shared)} of this request "
    <span class="unbroken">"({date_range(shared)})"</span>
    if held.is_exclusive { "." } else { ", so it can't be exclusive." }
  </p>
}

fn move_to(period: Period) {
  form.set_period(period)
  form.advance()
}
