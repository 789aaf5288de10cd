// The chart's axis: which days it shows, and how far across each one is.
import time { Date }
import ../rules/period { Askable, Day, Period, end_of_calendar }
import ../rules/wording { short_month }

const months_back = 3
const months_ahead = 20
const most_ticks = 9

// How many months apart the ticks may be. The last is enough for the whole calendar.
const tick_steps = [3, 6, 12, 24, 60, 120, 240, 600, 1200, 2400, 6000, 24_000]

pub data Scale { shown: Period }

// Both are percentages of the chart's width.
pub data Extent { left: F64, width: F64 }

pub data Tick { key day: Day, label: Text, is_year: Bool }

// The axis keeps to the two years around today, and grows only to take in `periods`. A long license
// is cut off instead, so that it can't squeeze everything else into a corner.
pub fn scale_for(today: Date, periods: [Period]) -> Scale {
  var first = month_start(today, -months_back), last = month_start(today, months_ahead + 1) - 1
  for period in periods {
    first = min(first, month_start(Date.from_day_number(period.first), 0))
    last = max(last, month_start(Date.from_day_number(period.last), 2) - 1)
  }

  Scale { shown: Period { first, last } }
}

// A month that's past the calendar starts on the day after its end.
fn month_start(date: Date, months_later: Int) -> Int {
  start = date.with_day(1).plus_months(months_later) else return end_of_calendar + 1
  start.day_number()
}

// Where a day begins.
pub fn Scale.percent(self, day: Int) -> F64 { F64(day - @shown.first) * 100.0 / F64(@shown.days()) }

// A bar runs from the start of its first day to the end of its last. It's none if it's out of view.
pub fn Scale.extent(self, period: Period) -> Extent? {
  part = try period.shared_with(@shown)
  Extent { left: @percent(part.first), width: @percent(part.last + 1) - @percent(part.first) }
}

// Moves a period that's in view by a fraction of the chart's width, and stops it at either edge.
pub fn Scale.slid(self, period: Askable, fraction: F64) -> Askable {
  claim result.days() == period.days()

  (back, ahead) = (@shown.first - period.first, @shown.last - period.last)
  days = (fraction * F64(@shown.days())).round().to_int_clamped(back, ahead)
  period.moved_by(days) else panic("the axis ends within the calendar")
}

pub fn Scale.ticks(self) -> List<Tick> {
  start = Date.from_day_number(@shown.first)
  months = start.months_until(Date.from_day_number(@shown.last)) + 1
  step =
    tick_steps.first_where(it => months <= it * most_ticks) else panic("no step is long enough")
  offset = (-(start.year * 12 + start.month - 1)).floor_mod(step)

  List.filled_by((months - offset).ceil_div(step), i => {
    date = Date.from_day_number(month_start(start, offset + i * step))
    is_year = date.month == 1
    Tick {
      day: date.day_number(),
      label: if is_year { "{date.year}" } else { short_month(date) },
      is_year,
    }
  })
}
