// Days and runs of days. A day is a plain number, so that the prover can do sums on it.
import json { Json }
import time { Date }

pub type Day = time.DayNumber

// The earliest day that she can ask for. A date field reads a half-typed 2027 as the year 2, 20 or
// 202, so an earlier day counts as unfinished. Whatever moves her request has to stop here too, or
// it would leave her with no dates.
pub const start_of_year_1000: Day = -354_285

// December 31, 9999.
pub const end_of_calendar: Day = 2_932_896

// A period includes both its first day and its last.
pub data Period { first: Day, last: Day } where first <= last
pub Period is Json

// Dates that her request can be moved to.
pub type Askable = Period where it.first >= start_of_year_1000

pub fn Period.days(self) -> Int { @last - @first + 1 }

pub fn Period.has(self, day: Day) -> Bool { @first <= day <= @last }

pub fn Period.overlaps(self, other: Period) -> Bool {
  @first <= other.last and other.first <= @last
}

// The days that are in both periods.
pub fn Period.shared_with(self, other: Period) -> Period? {
  claim every day: Day {
    (@has(day) and other.has(day)) == (result is some(shared) and shared.has(day))
  }

  if not @overlaps(other) { return none }
  Period { first: max(@first, other.first), last: min(@last, other.last) }
}

// The same number of days from another start, or none if they'd run off the calendar.
pub fn Period.starting(self, start: Int) -> Period? {
  claim if result is some(moved) { moved.first == start and moved.days() == @days() }
  claim (result is none) == (Day.of(start) is none or start + (@last - @first) > end_of_calendar)

  first = try Day.of(start)
  Period { first, last: try Day.of(first + @days() - 1) }
}

// Moves by some days, and stops at January 1, 1000. It's none if it would end after the calendar.
pub fn Period.moved_by(self, days: Int) -> Askable? {
  try @starting(max(@first + days, start_of_year_1000))
}

spec fn month_number(date: Date) -> Int { date.year * 12 + date.month }

// Whole calendar months, such as March 15 to April 14. A month from January 31 ends with February.
pub fn months_from(start: Date, months: Int) -> Period? {
  spec last_month = month_number(start) + months - (if start.day == 1 { 1 } else { 0 })
  spec day_before = if start.day == 1 { 31 } else { start.day - 1 }
  claim if months >= 1 { (result is none) == (last_month > 9999 * 12 + 12) }
  claim if result is some(period) {
    end = Date.from_day_number(period.last)
    period.first == start.day_number()
      and month_number(end) == last_month
      and end.day == min(day_before, time.days_in_month(end.year, end.month))
  }

  // This doesn't go by way of the next month, since December 9999 has none.
  if start.day == 1 {
    return between(start, (try start.plus_months(months - 1)).with_day(31))
  }

  next = try start.plus_months(months)
  last = if next.day < start.day { next } else { try next.plus_days(-1) }
  between(start, last)
}

// The same length again from the next day, or none if that would run off the calendar. The length
// is in months if both start on the same day of the month, and otherwise in days.
pub fn Period.following(self) -> Period? {
  claim if result is some(next) { next.first == @last + 1 }
  claim if Day.of(@last + 1) is some(day) {
    (earlier, later) = (Date.from_day_number(@first), Date.from_day_number(day))
    months = month_number(later) - month_number(earlier)
    if later.day == earlier.day {
      months >= 1 and result == months_from(later, months)
    } else if result is some(next) {
      next.days() == @days()
    } else {
      @last + @days() > end_of_calendar
    }
  }

  first = try Day.of(@last + 1)
  (old_start, start) = (Date.from_day_number(@first), Date.from_day_number(first))
  if start.day != old_start.day { return @starting(first) }
  months_from(start, old_start.months_until(start))
}

// Returns none if the dates are in the wrong order.
pub fn between(start: Date, end: Date) -> Period? {
  (first, last) = (start.day_number(), end.day_number())
  if first <= last { Period { first, last } } else { none }
}
