// The request's own lane, with the free dates that are offered if it's refused.
import ../rules/period { Period }
import ../rules/verdict { Offer }
import ../rules/wording { date_range, day_count }
import ../state/drag
import ../state/form
import ../state/today
import ./commentary { offer_caption }
import ./marks { Bar, Caption }
import ./scale { Scale }

pub view RequestLane(scale: Scale, offers: [Offer]) {
  <div class="request-lane">
    if form.answers.period() is some(period) {
      <RequestRow scale={scale} period={period}/>
    } else {
      <p class="waiting">"The request will be drawn here once it has dates."</p>
    }
    for i, offer in offers key i {
      <div class="offer">
        <Caption scale={scale} period={offer.period()}>
          <em>{offer_caption(offer, today.date.day_number())}</em>
        </Caption>
        <div class="track"><Bar scale={scale} period={offer.period()} is_exclusive={false}/></div>
      </div>
    }
  </div>
}

view RequestRow(scale: Scale, period: Period) {
  <div class="request">
    <Caption scale={scale} period={period}>
      <strong>"This request"</strong>
      " {day_count(period)} · {date_range(period)}"
    </Caption>
    <div class="track">
      <Bar
        scale={scale}
        period={period}
        is_exclusive={form.answers.is_exclusive == true}
        role="slider"
        tabindex="0"
        aria-label="Dates of the request"
        aria-valuemin={scale.shown.first}
        aria-valuemax={scale.shown.last}
        aria-valuenow={period.first}
        aria-valuetext={date_range(period)}
        on.pointerdown={drag.begin(event, scale, period)}
        on.pointermove={drag.follow(event)}
        on.pointerup={let_go()}
        on.pointercancel={drag.cancel()}
        on.keydown={press_key(event, period)}
        on.blur={let_go()}
      />
    </div>
  </div>
}

fn let_go() {
  if drag.dates is some(dates) { form.set_period(dates) }
}

fn press_key(event: KeyEvent, period: Period) {
  if event.alt or event.ctrl or event.meta { return }
  step = if event.shift { 7 } else { 1 }
  match event.key {
    "ArrowLeft" | "ArrowDown" => nudge(period, -step)
    "ArrowRight" | "ArrowUp" => nudge(period, step)
    "Escape" => drag.cancel()
    else => return
  }

  event.prevent_default()
}

// In mid-drag a key moves the drag, so that Escape still brings back all that she had entered.
fn nudge(period: Period, days: Int) {
  moved = period.moved_by(days) else return
  if drag.dates is none { form.set_period(moved) } else { drag.move_to(moved) }
}
