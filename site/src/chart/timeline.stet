// The chart as a whole.
import ../rules/ledger { Ledger }
import ../rules/period { Period }
import ../rules/rights { Use }
import ../state/decision
import ../state/drag
import ../state/form
import ../state/today
import ./commentary { headline }
import ./lanes { Lane }
import ./marks { Axis, Band, Legend }
import ./request { RequestLane }
import ./scale { scale_for }

// One day is enough to keep the license that she's amending in view, however long it is.
fn day_nearest_today(period: Period) -> Period {
  day = today.date.day_number().clamp(period.first, period.last)
  Period { first: day, last: day }
}

pub view Timeline(ledger: Ledger) {
  live offers = if decision.verdict is some(:refused(refusal)) { refusal.offers() } else { [] }
  live being_amended = if form.draft.original_id() is some(id) { ledger.find(id) } else { none }
  live periods = [
    form.answers.period(),
    @being_amended.map(it => day_nearest_today(it.rights.period)),
  ]
  live to_fit = @periods.filter_map(it => it) + @offers.map(offer => offer.period())
  live scale = drag.fixed_scale else scale_for(today.date, @to_fit)
  live out_of_view = ledger.licenses.count(it => not it.rights.period.overlaps(@scale.shown))

  <figure aria-label="Timeline of rights">
    <header class="section-head">
      <h2 class="kicker">"Who holds what, and when"</h2>
      <Legend/>
    </header>
    <p class="headline" aria-live="polite">
      {headline(form.answers, ledger.apart_from(form.draft.original_id()))}
    </p>
    <div id="plot">
      <Axis scale={@scale} today={today.date.day_number()}/>
      if form.answers.period() is some(period) {
        <Band class="requested" scale={@scale} period={period}/>
      }
      <RequestLane scale={@scale} offers={@offers}/>
      // The lane that the request could clash in goes next to it.
      for use in Use.all.sorted_by(it => form.answers.use != it) {
        <Lane ledger={ledger} scale={@scale} use={use} being_amended={@being_amended}/>
      }
    </div>
    <figcaption class="hint">
      "A request clashes with a license when they share a use, a region and a day, and either one "
      "is exclusive."
      if form.answers.period() is not none {
        " To try other dates, drag the red bar, or select it and use the arrow keys."
      }
      if @out_of_view > 0 {
        " Not shown: {@out_of_view.with_noun("license", "licenses")} outside these dates."
      }
    </figcaption>
  </figure>
}
