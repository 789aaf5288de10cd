// A drag of the request's bar, if she's making one. The page shows the quote for its dates, but
// nothing here can save them, so a drag that's given up has nothing to put back.
import page
import ../chart/scale { Scale }
import ../rules/period { Askable }

// A click often slips by a few pixels, and each of them may be many days.
const pixels_to_start = 4.0

data Drag {
  pointer: Int,
  from_x: F64,
  from_dates: Askable,
  plot_width: F64,
  scale: Scale,
  dates: Askable,
  has_started: Bool = false,
}

var current: Drag? = none

// The dates under the bar.
pub live dates = @current?.dates

// The axis holds still during a drag, or the bar would slide out from under the pointer.
pub live fixed_scale = @current?.scale

pub fn begin(event: PointerEvent, scale: Scale, from_dates: Askable) {
  // What she has entered changes only by being saved, and a drag saves nothing until she lets go.
  claim never uses Storage.set

  if event.button != 0 or @current is not none { return }
  plot = page.rect("#plot") else return
  @current = Drag {
    pointer: event.id,
    from_x: event.client_x,
    from_dates,
    plot_width: plot.width,
    scale,
    dates: from_dates,
  }
}

pub fn follow(event: PointerEvent) {
  claim never uses Storage.set

  drag = @current else return
  if event.id != drag.pointer { return }
  distance = event.client_x - drag.from_x
  if not drag.has_started and distance.abs() < pixels_to_start { return }
  moved = drag.scale.slid(drag.from_dates, distance / drag.plot_width)
  @current = Drag { ..drag, dates: moved, has_started: true }
}

pub fn move_to(moved: Askable) { @current = @current.map(it => Drag { ..it, dates: moved }) }

pub fn cancel() {
  claim never uses Storage.set

  @current = none
}
