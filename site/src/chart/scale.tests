import ../rules/examples { date, dates }

test "the usual axis has two years, in quarters" {
  scale = scale_for(date("2027-03-10"), [])
  expect scale.shown == dates("2026-12-01", "2028-11-30")
  expect scale.ticks().map(tick => tick.label).join(" ") == "2027 Apr Jul Oct 2028 Apr Jul Oct"
}

test "a far request stretches the axis, and thins its ticks" {
  scale = scale_for(date("2027-03-10"), [dates("2039-01-01", "2040-06-30")])
  expect scale.ticks().map(tick => tick.label).join(" ") == "2028 2030 2032 2034 2036 2038 2040"
}

test "a bar covers its last day, and is cut off at the chart's edge" {
  scale = Scale { shown: dates("2027-01-01", "2027-01-10") }
  expect scale.extent(dates("2027-01-03", "2027-01-03")) == Extent { left: 20.0, width: 10.0 }
  expect scale.extent(dates("2027-01-06", "2030-01-01")) == Extent { left: 50.0, width: 50.0 }
  expect scale.extent(dates("2027-01-11", "2027-01-12")) is none
}

test "a drag stops at January 1, 1000, even if the axis goes further back" {
  scale = Scale { shown: dates("0990-01-01", "1009-12-31") }
  expect scale.slid(dates("1001-01-01", "1001-02-01"), -1.0) == dates("1000-01-01", "1000-02-01")
}

test "any request fits on the axis, with a few ticks" (period: Period) {
  scale = scale_for(date("2027-03-10"), [period])
  expect period.shared_with(scale.shown) == period
  expect 2 <= scale.ticks().size <= 9
}
