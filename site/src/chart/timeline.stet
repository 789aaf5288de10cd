// The chart as a whole.
import ../rules/rights { Use }
import ../state/book
import ../state/today
import ./lanes { Lane }
import ./marks { Axis, Legend }
import ./scale { scale_for }

pub view Timeline() {
  live scale = scale_for(today.date, [])
  live out_of_view = book.ledger.licenses.count(it => not it.rights.period.overlaps(@scale.shown))

  <figure aria-label="Timeline of rights">
    <header class="section-head">
      <h2 class="kicker">"Who holds what, and when"</h2>
      <Legend/>
    </header>
    <div id="plot">
      <Axis scale={@scale} today={today.date.day_number()}/>
      for use in Use.all { <Lane scale={@scale} use={use}/> }
    </div>
    <figcaption class="hint">
      "A request clashes with a license when they share a use, a region and a day, and either one "
      "is exclusive."
      if @out_of_view > 0 {
        " Not shown: {@out_of_view.with_noun("license", "licenses")} outside these dates."
      }
    </figcaption>
  </figure>
}
