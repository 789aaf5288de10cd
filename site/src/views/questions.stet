// The controls that answer each question.
import time { Date }
import ../rules/answers { Question }
import ../rules/fee
import ../rules/period { Askable, end_of_calendar, months_from, start_of_year_1000 }
import ../rules/rights { Placement, PrintRun, Region, Usage, Use }
import ../rules/wording
import ../state/form
import ../state/today

table Length | label: Str | months: Int {
  month      | "1 month"  | 1
  quarter    | "3 months" | 3
  half_year  | "6 months" | 6
  year       | "1 year"   | 12
  two_years  | "2 years"  | 24
}

table use_hint(use: Use) -> Str {
  :editorial   => "To illustrate a story or a book"
  :advertising => "To sell or promote something"
}

fn rate_hint(usage: Usage) -> Text { "from {wording.dollars(fee.base_rate(usage))}" }

pub view QuestionBody(question: Question) {
  match question {
    :use => <UseChoices/>
    :print_run => <PrintRunChoices/>
    :placement => <PlacementChoices/>
    :territory => <TerritoryForm/>
    :dates => <DatesForm/>
    :exclusivity => <ExclusivityChoices/>
  }
}

view Choice(label: Str, hint: Str, is_chosen: Bool, on.choose) {
  <button
    class="plain choice"
    aria-label={label}
    aria-description={hint}
    aria-pressed={is_chosen}
    on.click={on.choose()}
  >
    <strong>{label}</strong>
    <span class="hint">{hint}</span>
  </button>
}

view UseChoices() {
  <div class="choices">
    for use in Use.all {
      <Choice
        label={use.label}
        hint={use_hint(use)}
        is_chosen={form.answers.use == use}
        on.choose={form.choose_use(use)}
      />
    }
  </div>
}

view PrintRunChoices() {
  <div class="choices">
    for print_run in PrintRun.all {
      <Choice
        label={print_run.label}
        hint={rate_hint(:editorial(print_run))}
        is_chosen={form.answers.print_run == print_run}
        on.choose={form.choose_print_run(print_run)}
      />
    }
  </div>
}

view PlacementChoices() {
  <div class="choices">
    for placement in Placement.all {
      <Choice
        label={placement.label}
        hint={rate_hint(:advertising(placement))}
        is_chosen={form.answers.placement == placement}
        on.choose={form.choose_placement(placement)}
      />
    }
  </div>
}

view ExclusivityChoices() {
  use = form.answers.use else return

  <div class="choices">
    <Choice
      label="Non-exclusive"
      hint="Others may license it too"
      is_chosen={form.answers.is_exclusive == false}
      on.choose={form.choose_exclusivity(false)}
    />
    <Choice
      label="Exclusive"
      hint="Adds {fee.exclusivity_percent(use)}%"
      is_chosen={form.answers.is_exclusive == true}
      on.choose={form.choose_exclusivity(true)}
    />
  </div>
}

view TerritoryForm() {
  <form on.submit={form.advance()}>
    <div class="pairs">
      for region in Region.all {
        <label>
          <input
            type="checkbox"
            checked={form.answers.regions.has(region)}
            on.change={form.set_region(region, checked)}
          />
          {region.label}
        </label>
      }
      <label class="worldwide">
        <input
          type="checkbox"
          checked={wording.is_worldwide(form.answers.regions)}
          on.change={form.set_worldwide(checked)}
        />
        "Worldwide"
      </label>
    </div>
    <Continue question={:territory}>
      "One region is included. Each further one adds {fee.percent_per_further_region}%."
    </Continue>
  </form>
}

view DatesForm() {
  <form on.submit={form.advance()}>
    <div class="pairs">
      <DateField
        label="First day"
        date={form.answers.first_day}
        on.enter={form.set_first_day(value)}
      />
      <DateField label="Last day" date={form.answers.last_day} on.enter={form.set_last_day(value)}/>
    </div>
    <div class="lengths" role="group" aria-label="Usual lengths">
      for length in Length.all {
        period = months_from(form.answers.first_day else today.date, length.months) else continue
        <button
          type="button"
          class="plain length"
          aria-pressed={form.answers.period() == period}
          on.click={if Askable.of(period) is some(dates) { form.set_period(dates) }}
        >
          {length.label}
        </button>
      }
    </div>
    <Continue question={:dates}>
      if form.answers.period() is some(period) {
        "{wording.day_count(period)}, counting both ends."
        if period.first < today.date.day_number() { " It starts before today." }
      }
      match form.answers.date_problem() {
        some(:missing) => "Give both days, or pick a length."
        some(:short_year) => "Give the year in full."
        some(:backwards) => <strong class="mistake">"The last day comes before the first."</strong>
        none => {}
      }
    </Continue>
  </form>
}

fn field_text(date: Date?) -> Text { date.map(it => "{it}") else "" }

// The field is tied to a var of its own, so that a half-erased date counts as no date. That's text,
// since a field that's tied to a Date takes a year before 1000 for no date too.
view DateField(label: Str, date: Date?, on.enter: Date?) {
  var typed = field_text(date)

  task follow_the_answer {
    restart on date

    @typed = field_text(date)
  }

  <label>
    {label}
    <input
      type="date"
      min="{Date.from_day_number(start_of_year_1000)}"
      max="{Date.from_day_number(end_of_calendar)}"
      value={edit @typed}
      on.input={on.enter(Date.parse(@typed))}
    />
  </label>
}

view Continue(question: Question, children: view()) {
  <div class="continue">
    <p class="hint" aria-live="polite">children()</p>
    <button class="primary" disabled={not form.answers.has_answered(question)}>"Continue"</button>
  </div>
}
