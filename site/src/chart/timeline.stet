// The chart as a whole.
import ../rules/ledger { Ledger }
import ../rules/period { Period }
import ../rules/rights { Use }
import ../rules/verdict { decide }
import ../state/form
import ../state/today
import ./commentary { headline }
import ./drag
import ./lanes { Lane }
import ./marks { Axis, Band, Legend }
import ./request { RequestLane }
import ./scale { scale_for }

// The free periods to draw under a request that's refused.
fn free_periods(ledger: Ledger) -> List<Period> {
  request = form.answers.request() else return []
  :refused(refusal) = decide(ledger, request, today.date.day_number()) else return []
  [refusal.sooner, refusal.later].filter_map(it => it)
}

pub view Timeline(ledger: Ledger) {
  live offers = free_periods(ledger)
  live scale = drag.held_scale
    else scale_for(today.date, [form.answers.period()].filter_map(it => it) + @offers)
  live out_of_view = ledger.licenses.count(it => not it.rights.period.overlaps(@scale.shown))

  <figure aria-label="Timeline of rights">
    <header class="section-head">
      <h2 class="kicker">"Who holds what, and when"</h2>
      <Legend/>
    </header>
    <p class="headline" aria-live="polite">{headline(form.answers, ledger)}</p>
    <div id="plot">
      <Axis scale={@scale} today={today.date.day_number()}/>
      if form.answers.period() is some(period) {
        <Band class="requested" scale={@scale} period={period}/>
      }
      <RequestLane scale={@scale} offers={@offers}/>
      // The lane that the request could clash in goes next to it.
      for use in Use.all.sorted_by(it => form.answers.use != it) {
        <Lane ledger={ledger} scale={@scale} use={use}/>
      }
    </div>
    <figcaption class="hint">
      "A request clashes with a license when they share a use, a region and a day, and either one "
      "is exclusive."
      if form.answers.period() is not none {
        " To try other dates, drag the red bar, or select it and use the arrow keys."
      }
      if @out_of_view > 0 {
        " Not shown: {@out_of_view.with_noun("license", "licenses")} outside these dates."
      }
    </figcaption>
  </figure>
}
