import test_tabs { css, open_tab }
import ./views/steps { ask_for_billboards, grant_to }

with test_tabs

test "nothing spills off the screen, even with a long name and many clashes" {
  set_time_limit(120s)
  first = ask_for_billboards("2028-11-01", "2028-11-30")
  grant_to(first, "Pier".repeat(30))
  tab = ask_for_billboards("2027-03-01", "2028-11-30", exclusivity: "Exclusive")
  tab.click("Change dates")
  for width in [340, 700, 940, 1280] {
    tab.resize(width, 800)
    expect not tab.overflows_horizontally(css("html"))
  }
}

test "random use never panics, from the first question or from a refusal" {
  set_time_limit(120s)
  open_tab("/").run_random_steps(60)
  ask_for_billboards("2027-08-01", "2027-08-30").run_random_steps(60)
}
