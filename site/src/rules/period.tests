import ./examples { date, dates, day }

expect dates("2027-03-01", "2027-03-01").days() == 1
expect dates("2028-01-01", "2028-12-31").days() == 366
expect between(date("2027-03-02"), date("2027-03-01")) is none

test "whole months end the day before the same date comes round" {
  expect months_from(date("2027-03-15"), 1) == dates("2027-03-15", "2027-04-14")
  expect months_from(date("2027-03-01"), 12) == dates("2027-03-01", "2028-02-29")
  expect months_from(date("2027-01-31"), 1) == dates("2027-01-31", "2027-02-28")
}

test "a period can't be moved off the end of the calendar" {
  week = dates("2027-03-01", "2027-03-07")
  expect week.starting(day("9999-12-25")) == dates("9999-12-25", "9999-12-31")
  expect week.starting(day("9999-12-26")) is none
}
