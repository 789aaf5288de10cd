import test_tabs { BrowserTab, css, open_tab, wait }
import ./steps { answers_shown, ask_for_billboards, open_at_dates }

with test_tabs

test "editorial leads to print run, and advertising to placement" {
  tab = open_tab("/")
  tab.click("Editorial")
  expect tab.texts(css("#question")) == ["How large is the print run?"]
  expect tab.is_focused(css("#question"))
  expect tab.texts(css(".choice .hint")) == ["from $180", "from $320", "from $560", "from $900"]
  tab.click("Change use")
  tab.click("Advertising")
  expect tab.texts(css("#question")) == ["Where will the ad appear?"]
  expect tab.texts(css(".choice .hint"))
    == ["from $750", "from $1,200", "from $1,800", "from $2,600"]
}

test "answers fold into lines, outlast a reload, and go with Start over" {
  tab = ask_for_billboards("2027-09-01", "2027-11-30")
  tab.reload()
  expect answers_shown(tab) == [
    "Advertising",
    "Billboards and transit",
    "US & Canada",
    "Sep 1 – Nov 30, 2027",
    "Non-exclusive",
  ]
  expect tab.count(css("#question")) == 0
  tab.click("Start over")
  expect answers_shown(tab).is_empty() and tab.is_visible("How will the picture be used?")
}

test "a territory needs a region, and Worldwide follows the other boxes" {
  tab = open_at_dates()
  tab.click("Change territory")
  tab.click("US & Canada")
  expect tab.is_disabled("Continue")
  tab.click("Worldwide")
  expect tab.is_checked("Asia-Pacific") and tab.is_enabled("Continue")
  tab.click("Asia-Pacific")
  expect not tab.is_checked("Worldwide")
}

test "a question that's left empty is asked again" {
  tab = ask_for_billboards("2027-09-01", "2027-11-30")
  tab.click("Change territory")
  tab.click("US & Canada")
  tab.click("Change exclusivity")
  tab.click("Exclusive")
  expect tab.texts(css("#question")) == ["Where in the world?"]
}

test "dates in the wrong order are explained, and kept for her to mend" {
  tab = open_at_dates()
  tab.type("First day", "2027-09-01")
  tab.type("Last day", "2027-08-31")
  expect tab.is_visible("The last day comes before the first.") and tab.is_disabled("Continue")
  tab.type("Last day", "2027-09-01")
  expect tab.is_visible("1 day, counting both ends.") and tab.is_enabled("Continue")
}

test "a year that's half typed is explained, and isn't quoted" {
  tab = ask_for_billboards("2026-09-01", "2026-09-30")
  expect tab.count(css("#outcome")) == 1
  tab.click("Change dates")
  tab.type("First day", "0202-09-01")
  expect tab.is_visible("Give the year in full.") and tab.count(css("#outcome")) == 0
}

test "a date field offers the years from 1000 to 9999" {
  tab = open_at_dates()
  field = each("First day", "Last day")
  expect tab.attribute(field, "min") == "1000-01-01" and tab.attribute(field, "max") == "9999-12-31"
}

fn days_shown(tab: BrowserTab) -> (Text, Text) { (tab.value("First day"), tab.value("Last day")) }

fn type_keys(tab: BrowserTab, field: Str, keys: Str) {
  tab.focus(field)
  for key in keys.chars { tab.press("{key}") }
}

test "two-digit years are explained, and a length doesn't replace her first day" {
  tab = open_at_dates()
  _ = tab.bounding_box("First day")  // This moves the test to Chromium.
  type_keys(tab, "First day", "060127")
  type_keys(tab, "Last day", "063027")
  expect tab.is_visible("Give the year in full.")
  tab.click("3 months")
  expect days_shown(tab) == ("0027-06-01", "0027-06-30")

  tab.focus("First day")
  for key in ["right", "right", "2", "0", "2", "7"] { tab.press(key) }
  expect tab.is_visible("Give the year in full.")
  tab.click("3 months")
  expect days_shown(tab) == ("2027-06-01", "2027-08-31")
}

test "whichever day has a short year, she's told, and only an empty first day counts from today" {
  first = each("", "0002-06-01", "0999-12-31", "1000-01-01")
  last = each("", "0027-06-30", "2027-06-30")
  tab = open_at_dates()
  tab.type("First day", first)
  tab.type("Last day", last)
  if each(false, true) { tab.reload() }
  expect tab.is_visible("Give the year in full.")
    == (first.starts_with("0") or last.starts_with("0"))

  if tab.is_visible("Change dates") { tab.click("Change dates") }
  tab.click("3 months")
  expect days_shown(tab) == match first {
    "" => ("2027-03-01", "2027-05-31")
    "1000-01-01" => ("1000-01-01", "1000-03-31")
    else => (first, last)
  }
}

test "a length counts from the first day, or from today if there's none" {
  tab = open_at_dates()
  tab.click("3 months")
  expect (tab.value("First day"), tab.value("Last day")) == ("2027-03-01", "2027-05-31")
  tab.type("First day", "2027-09-15")
  tab.click("1 year")
  expect tab.value("Last day") == "2028-09-14"
}

test "a start that has passed is pointed out, and still allowed" {
  tab = open_at_dates()
  tab.click("1 month")
  expect tab.is_visible("31 days, counting both ends.")
  wait(24h)
  expect tab.is_visible("31 days, counting both ends. It starts before today.")
  expect tab.is_enabled("Continue")
}

test "a date can be typed and corrected a key at a time" {
  tab = open_at_dates()

  // Only Chromium has a date field's parts, and measuring moves the test there.
  _ = tab.bounding_box("First day")
  tab.click("1 year")
  tab.focus("First day")
  for key in ["0", "9", "0", "5", "2", "0", "2", "6", "backspace"] { tab.press(key) }
  expect tab.is_disabled("Continue")
  for key in ["2", "0", "2", "7"] { tab.press(key) }
  tab.click("Continue")
  expect answers_shown(tab).last() == "Sep 5, 2027 – Feb 29, 2028"
}

test "a double click answers only one question" {
  tab = open_tab("/")
  first_choice = tab.bounding_box("Advertising")
  tab.double_click("Advertising")
  expect tab.bounding_box("Web and social media").overlaps(first_choice)
  expect answers_shown(tab) == ["Advertising"]
}

test "the exclusivity question gives the surcharge for her use" {
  tab = open_at_dates()
  for control in ["1 month", "Continue"] { tab.click(control) }
  expect tab.is_visible("Adds 100%")
  for control in ["Change use", "Editorial", "Up to 10,000 copies"] { tab.click(control) }
  expect tab.is_visible("Adds 50%")
}
