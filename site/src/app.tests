import test_tabs { css, open_tab }
import ./views/steps {
  amend, ask_for_billboards, grant_to, open_amending, sums_shown, toggle_regions,
}

with test_tabs

test "nothing spills off the screen, even with a long name and many clashes" {
  set_time_limit(120s)
  first = ask_for_billboards("2028-11-01", "2028-11-30")
  grant_to(first, "Pier".repeat(30))
  tab = ask_for_billboards("2027-03-01", "2028-11-30", exclusivity: "Exclusive")
  tab.click("Change dates")
  for width in [340, 700, 940, 1280] {
    tab.resize(width, 800)
    expect not tab.overflows_horizontally(css("html"))
  }
}

test "random use never panics, from the first question or from a refusal" {
  set_time_limit(120s)
  open_tab("/").run_random_steps(60)
  ask_for_billboards("2027-08-01", "2027-08-30").run_random_steps(60)
}

test "random use never panics, from an amendment" {
  set_time_limit(120s)
  open_amending("Halden Outdoor").run_random_steps(60)
}

test "the dearest license can be amended on a phone, where Amend brings the request into view" {
  set_time_limit(120s)
  tab = ask_for_billboards("2029-01-01", "9999-12-31", exclusivity: "Exclusive")
  toggle_regions(tab, ["Worldwide"])
  grant_to(tab, "Pier".repeat(30))
  tab.resize(340, 700)
  amend(tab, "Pier".repeat(30))
  expect tab.is_focused(css("#request")) and 0.0 < tab.bounding_box(css(".amending")).y < 100.0

  // That's 7,955 years, which add 318,240% to $5,200, before the exclusive doubles it.
  expect sums_shown(tab) == ["Fee $33,107,360", "Already agreed $33,107,360", "Nothing more to pay"]
  tab.focus("Agreed fee")
  for key in "$9,999,999".chars { tab.press("{key}") }
  expect sums_shown(tab).last() == "To refund $23,107,361"
  expect not tab.overflows_horizontally(css("html"))
}
