// The request's own lane, with the free dates that are offered if it's refused.
import ../rules/period { Period }
import ../rules/wording { date_range, day_count }
import ../state/form
import ../state/today
import ./commentary { offer_caption }
import ./drag
import ./marks { Bar, Caption }
import ./scale { Scale }

pub view RequestLane(scale: Scale, offers: [Period]) {
  <div class="request-lane">
    if form.answers.period() is some(period) {
      <RequestRow scale={scale} period={period}/>
    } else {
      <p class="waiting">"The request will be drawn here once it has dates."</p>
    }
    for i, offer in offers key i {
      <div class="offer">
        <Caption scale={scale} period={offer}>
          <em>{offer_caption(form.answers, offer, today.date.day_number())}</em>
        </Caption>
        <div class="track"><Bar scale={scale} period={offer} is_exclusive={false}/></div>
      </div>
    }
  </div>
}

view RequestRow(scale: Scale, period: Period) {
  <div class="request">
    <Caption scale={scale} period={period}>
      <strong>"This request"</strong>
      " {day_count(period)} · {date_range(period)}"
    </Caption>
    <div class="track">
      <Bar
        scale={scale}
        period={period}
        is_exclusive={form.answers.is_exclusive == true}
        role="slider"
        tabindex="0"
        aria-label="Dates of the request"
        aria-valuemin={scale.shown.first}
        aria-valuemax={scale.shown.last}
        aria-valuenow={period.first}
        aria-valuetext={date_range(period)}
        on.pointerdown={drag.begin(event, scale, period)}
        on.pointermove={drag.follow(event)}
        on.pointerup={drag.finish()}
        on.pointercancel={drag.cancel()}
        on.keydown={drag.press_key(event, period)}
        on.blur={drag.finish()}
      />
    </div>
  </div>
}
