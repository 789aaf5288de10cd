import test_tabs { BrowserTab, css, open_tab, wait }
import ./steps { amend, choose_exclusivity, entered, quote_pier_coffee, rows }

with test_tabs

// Clicks wherever the pointer is.
fn click_again(tab: BrowserTab) {
  tab.pointer_down()
  tab.pointer_up()
}

test "a double-click saves an amendment, and doesn't record the quote that was set aside" {
  set_time_limit(120s)
  tab = open_tab("/")
  tab.resize(1920, 1080)
  quote_pier_coffee(tab, exclusivity: "Exclusive")
  request = entered(tab)
  amend(tab, "Tidewater Bank")
  choose_exclusivity(tab, "Exclusive")
  tab.scroll_by(css("#outcome"), 0.0, 5000.0)
  save = tab.bounding_box("Save the amendment")
  tab.click("Save the amendment")
  wait(each(80ms, 300ms))
  expect tab.bounding_box("Record as granted").overlaps(save)
  click_again(tab)
  expect rows(tab).size == 6 and entered(tab) == request
  expect rows(tab).any(row => row.starts_with("Tidewater") and row.ends_with(" Exclusive $5,184"))

  wait(2s)
  click_again(tab)
  expect rows(tab).size == 7
  expect rows(tab).any(row => row.starts_with("Pier Coffee") and row.ends_with(" Exclusive $9,360"))
}

test "a client can be granted the same non-exclusive rights twice, if she asks for each" {
  tab = open_tab("/")
  for _ in 0..2 {
    quote_pier_coffee(tab)
    tab.click("Record as granted")
  }

  expect rows(tab).size == 8
  expect rows(tab).count(row => row.starts_with("Pier Coffee") and row.ends_with("$4,680")) == 2
}
