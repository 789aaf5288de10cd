import test_tabs { css, open_blank_tab, open_tab, wait }
import ./views/steps {
  amend, answer_up_to_dates, ask_for_billboards, grant_to, open_amending, rows, sums_shown,
  toggle_regions,
}

with test_tabs

// The visits are on March 1, 2027, on the last day of a long month, and on a leap day.
test "README.md's example runs as shown on a first visit" {
  (days_later, free_start) =
    each((0, "September 1, 2027"), (183, "February 1, 2028"), (365, "August 1, 2028"))
  tab = open_blank_tab()
  wait(24h * days_later)
  tab.visit("/")
  answer_up_to_dates(tab, "Billboards and transit", "Latin America")
  for control in ["3 months", "Continue", "Exclusive"] { tab.click(control) }
  expect tab.texts(css("#verdict, #outcome dl > div")) == [
    "Clear to license",
    "Billboards and transit base rate $2,600",
    "1 region included $0",
    "Up to 3 months +25% $650",
    "Exclusive +100% $3,250",
    "Fee $6,500",
  ]

  toggle_regions(tab, ["US & Canada"])
  expect tab.texts(css("#verdict, .clash-reason strong, .free-start"))
    == ["Refused for these dates", "Halden Outdoor", free_start]
  expect tab.has_text(css(".clash-reason"), "holds exclusive advertising rights in the US & Canada")

  tab.click("Quote from that day")
  expect sums_shown(tab) == ["Fee $7,800"]
  grant_to(tab, "Pier Coffee")
  expect rows(tab).size == 7
}

test "nothing spills off the screen, even with a long name and many clashes" {
  set_time_limit(120s)
  first = ask_for_billboards("2028-11-01", "2028-11-30")
  grant_to(first, "Pier".repeat(30))
  tab = ask_for_billboards("2027-03-01", "2028-11-30", exclusivity: "Exclusive")
  tab.click("Change dates")
  for width in [340, 700, 940, 1280] {
    tab.resize(width, 800)
    expect not tab.overflows_horizontally(css("html"))
  }
}

test "random use never panics, from the first question or from a refusal" {
  set_time_limit(120s)
  open_tab("/").run_random_steps(60)
  ask_for_billboards("2027-08-01", "2027-08-30").run_random_steps(60)
}

test "random use never panics, from an amendment" {
  set_time_limit(120s)
  open_amending("Halden Outdoor").run_random_steps(60)
}

test "the dearest license can be amended on a phone, where Amend brings the request into view" {
  set_time_limit(120s)
  tab = ask_for_billboards("2029-01-01", "9999-12-31", exclusivity: "Exclusive")
  toggle_regions(tab, ["Worldwide"])
  grant_to(tab, "Pier".repeat(30))
  tab.resize(340, 700)
  amend(tab, "Pier".repeat(30))
  expect tab.is_focused(css("#request")) and 0.0 < tab.bounding_box(css(".amending")).y < 100.0

  // That's 7,955 years, which add 318,240% to $5,200, before the exclusive doubles it.
  expect sums_shown(tab) == ["Fee $33,107,360", "Already agreed $33,107,360", "Nothing more to pay"]
  tab.focus("Agreed fee")
  for key in "$9,999,999".chars { tab.press("{key}") }
  expect sums_shown(tab).last() == "To refund $23,107,361"
  expect not tab.overflows_horizontally(css("html"))
}
