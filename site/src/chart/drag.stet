// Moving the request along the chart. The verdict follows the dates that a drag is trying, and
// they become her answer when she lets go.
import page
import ../rules/answers { Askable, start_of_year_1000 }
import ../rules/period { Period }
import ../state/form
import ./scale { Scale }

// A click often slips by a few pixels, and each of them may be many days.
const pixels_to_start = 4.0

data Drag {
  pointer: Int,
  from_x: F64,
  plot_width: F64,
  from_dates: Askable,
  scale: Scale,
  has_started: Bool = false,
}

var latest: Drag? = none
live held = if form.trial is none { none } else { @latest }

// The axis holds still during a drag, or the bar would slide out from under the pointer.
pub live held_scale = @held?.scale

pub fn begin(event: PointerEvent, scale: Scale, from_dates: Askable) {
  // What she has entered changes only by being saved, and a drag saves nothing until it's finished.
  claim never uses Storage.set

  if event.button != 0 or @held is not none { return }
  plot = page.rect("#plot") else return
  form.try_period(from_dates)
  @latest = Drag {
    pointer: event.id,
    from_x: event.client_x,
    plot_width: plot.width,
    from_dates,
    scale,
  }
}

pub fn follow(event: PointerEvent) {
  claim never uses Storage.set

  drag = @held else return
  if event.id != drag.pointer { return }
  distance = event.client_x - drag.from_x
  if not drag.has_started and distance.abs() < pixels_to_start { return }
  @latest = Drag { ..drag, has_started: true }
  form.try_period(drag.scale.slid(drag.from_dates, distance / drag.plot_width))
}

pub fn finish() {
  if form.trial is some(period) { form.set_period(period) }
}

pub fn cancel() {
  claim never uses Storage.set

  form.end_trial()
}

pub fn press_key(event: KeyEvent, period: Period) {
  if event.alt or event.ctrl or event.meta { return }
  step = if event.shift { 7 } else { 1 }
  match event.key {
    "ArrowLeft" | "ArrowDown" => nudge(period, -step)
    "ArrowRight" | "ArrowUp" => nudge(period, step)
    "Escape" => cancel()
    else => return
  }

  event.prevent_default()
}

fn nudge(period: Period, days: Int) {
  moved = period.starting(max(period.first + days, start_of_year_1000)) else return
  if @held is none { form.set_period(moved) } else { form.try_period(moved) }
}
