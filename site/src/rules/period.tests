import ./examples { date, dates, day }

expect start_of_year_1000 == day("1000-01-01")
expect dates("2027-03-01", "2027-03-01").days() == 1
expect dates("2028-01-01", "2028-12-31").days() == 366
expect between(date("2027-03-02"), date("2027-03-01")) is none

test "whole months end the day before the same date comes round" {
  expect months_from(date("2027-03-15"), 1) == dates("2027-03-15", "2027-04-14")
  expect months_from(date("2027-03-01"), 12) == dates("2027-03-01", "2028-02-29")
  expect months_from(date("2027-01-31"), 1) == dates("2027-01-31", "2027-02-28")
}

test "a period can't be moved off the end of the calendar" {
  week = dates("2027-03-01", "2027-03-07")
  expect week.starting(day("9999-12-25")) == dates("9999-12-25", "9999-12-31")
  expect week.starting(day("9999-12-26")) is none
}

test "whole months are followed by as many months" {
  expect dates("2028-06-01", "2028-08-31").following() == dates("2028-09-01", "2028-11-30")
  expect dates("2027-03-15", "2028-03-14").following() == dates("2028-03-15", "2029-03-14")
  expect dates("2027-12-31", "2028-01-30").following() == dates("2028-01-31", "2028-02-29")
}

test "any other period is followed by as many days, even a month that February cut short" {
  expect dates("2027-01-10", "2027-01-19").following() == dates("2027-01-20", "2027-01-29")
  expect dates("2027-12-31", "2027-12-31").following() == dates("2028-01-01", "2028-01-01")
  expect dates("2027-01-31", "2027-02-28").following() == dates("2027-03-01", "2027-03-29")
}

test "what follows may end on the calendar's last day, and no later" {
  expect dates("9999-11-01", "9999-11-30").following() == dates("9999-12-01", "9999-12-31")
  expect dates("9998-01-01", "9998-12-31").following() == dates("9999-01-01", "9999-12-31")
  expect dates("9999-12-12", "9999-12-21").following() == dates("9999-12-22", "9999-12-31")
  expect dates("9999-11-02", "9999-12-01").following() is none
  expect dates("9999-12-11", "9999-12-21").following() is none
  expect dates("9999-12-01", "9999-12-31").following() is none
}

// A plain model, which walks a day at a time and counts the months that it enters.
fn last_day_by_walking(held: Period) -> Date? {
  old_start = Date.from_day_number(held.first)
  start = try old_start.plus_days(held.days())
  if start.day != old_start.day { return start.plus_days(held.days() - 1) }

  var months_left = old_start.through(start)[1..].count(it => it.day == 1), last = start
  loop {
    is_month_end = last.day == time.days_in_month(last.year, last.month)
    if months_left == 0 and (is_month_end or last.day + 1 == start.day) { return last }
    if months_left == 1 and is_month_end and start.day == 1 { return last }
    if is_month_end { months_left -= 1 }
    last = try last.plus_days(1)
  }
}

test "what follows agrees with a plain model, around a leap day and at the calendar's end" {
  from = day(each("2027-10-01", "9999-07-01"))
  for first in from..from + 184 {
    for last in first..=min(first + 100, end_of_calendar) {
      held = Period { first, last }
      expect held.following().map(it => (Int(it.first), Date.from_day_number(it.last)))
        == last_day_by_walking(held).map(end => (last + 1, end))
    }
  }
}
