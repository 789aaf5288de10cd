import test_tabs { BrowserTab, css, open_tab }
import ../rules/examples { dates, day }
import ../rules/period { Period }
import ../views/steps {
  amend, ask_for_billboards, end_on, grant_to, open_amending, open_at_dates, toggle_regions,
}

with test_tabs

// Reads dates off the screen as a person would, by measuring against the ticks for 2027 and 2028.
fn drawn(tab: BrowserTab, selector: Str) -> List<Period> {
  years = tab.bounding_boxes(css(".tick.year"))
  day_width = (years[1].x - years[0].x) / 365.0
  tab.bounding_boxes(css(selector)).map(box => {
    first = day("2027-01-01") + nearest((box.x - years[0].x) / day_width)
    Period { first, last: first + nearest(box.width / day_width) - 1 }
  })
}

fn nearest(number: F64) -> Int { number.round().to_int() else panic("that isn't a number") }

test "each license is drawn in its lane, across its own dates" {
  tab = open_tab("/")
  expect tab.texts(css(".advertising .caption")) == [
    "Halden Outdoor US & Canada · Jan 1 – Aug 31, 2027",
    "Tidewater Bank UK & Ireland, Mainland Europe · Jun 1, 2027 – Feb 29, 2028",
    "Aster Airlines US & Canada, Asia-Pacific · Jan 1 – Jun 30, 2028",
  ]
  expect drawn(tab, ".advertising .bar.solid")
    == [dates("2027-01-01", "2027-08-31"), dates("2028-01-01", "2028-06-30")]
  expect drawn(tab, ".editorial .bar.solid")
    == [dates("2027-02-01", "2027-07-31"), dates("2028-06-01", "2028-08-31")]
  expect drawn(tab, ".bar:not(.solid)")
    == [dates("2027-08-01", "2028-04-30"), dates("2027-06-01", "2028-02-29")]
}

test "a refused request is drawn over the licenses, with its clashes and the free dates" {
  tab = ask_for_billboards("2027-08-20", "2028-01-25")
  expect drawn(tab, ".request .bar:not(.solid)") == [dates("2027-08-20", "2028-01-25")]
  expect drawn(tab, ".requested") == [dates("2027-08-20", "2028-01-25")]
  expect drawn(tab, ".band.clash")
    == [dates("2027-08-20", "2027-08-31"), dates("2028-01-01", "2028-01-25")]
  expect drawn(tab, ".offer .bar") == [dates("2028-07-01", "2028-12-06")]
  expect tab.texts(css(".request-lane .caption"))
    == ["This request 159 days · Aug 20, 2027 – Jan 25, 2028", "It would fit from Jul 1, 2028"]
  expect tab.texts(css(".headline, .note")) == [
    "The request runs into Halden Outdoor and Aster Airlines",
    "Clashes for 12 days in the US & Canada",
    "Same days, but another territory",
    "Clashes for 25 days in the US & Canada",
  ]
}

test "each answer narrows down the licenses that could be in the way" {
  tab = open_tab("/")
  expect tab.texts(css(".headline, .note")) == [
    "6 licenses granted so far, 4 exclusive",
    "Exclusive now, with 153 days to run",
    "Exclusive now, with 184 days to run",
  ]
  tab.click("Advertising")
  expect tab.is_visible("3 advertising licenses could stand in the way")
  expect tab.texts(css(".editorial header p")) == ["Another use, so none of these can clash."]
  for control in ["Web and social media", "Asia-Pacific"] { tab.click(control) }
  expect tab.is_visible("1 advertising license could stand in the way")
  expect tab.texts(css(".license:not(.ruled-out) strong")) == ["Aster Airlines"]
}

test "the chart warns that an exclusive would clash before she's asked about it" {
  tab = open_at_dates()
  toggle_regions(tab, ["US & Canada", "UK & Ireland"])
  for control in ["6 months", "Continue"] { tab.click(control) }
  expect tab.is_visible("These dates are free, though not for an exclusive")
  expect tab.is_visible("An exclusive would clash here")
  tab.click("Non-exclusive")
  expect tab.is_visible("Overlaps, but neither is exclusive") and tab.is_visible("Clear to license")
  for control in ["Change exclusivity", "Exclusive"] { tab.click(control) }
  expect tab.is_visible("Clashes for 92 days in the UK & Ireland")
}

test "a request that runs to the end of the calendar is drawn, and has no later start" {
  tab = ask_for_billboards("2027-03-01", "9999-12-31")
  expect tab.count(css(".band.clash")) == 2 and tab.count(css(".offer")) == 0
  expect tab.is_visible("No later start is free.")
}

test "today's line, an exclusive request and both offers are where their dates are" {
  tab = ask_for_billboards("2028-02-01", "2028-02-10", exclusivity: "Exclusive")
  expect drawn(tab, ".today")[0].first == day("2027-03-01")
  expect drawn(tab, ".request .bar.solid") == [dates("2028-02-01", "2028-02-10")]
  expect drawn(tab, ".offer .bar")
    == [dates("2027-09-01", "2027-09-10"), dates("2028-07-01", "2028-07-10")]
}

test "each note hangs from the middle of its clash" {
  tab = ask_for_billboards("2027-06-01", "2028-06-30", exclusivity: "Exclusive")
  toggle_regions(tab, ["Worldwide"])
  expect tab.is_visible("The request runs into 3 licenses")
  middles = tab.bounding_boxes(css(".band.clash")).map(box => box.x + box.width / 2.0)
  notes = tab.bounding_boxes(css(".note.rightward"))
  for i in 0..3 { expect (notes[i].x - middles[i]).abs() < 1.0 }
}

test "a note that's far to the right is written leftward from its clash" {
  tab = ask_for_billboards("2028-05-01", "2028-05-30")
  (clash, note) = (tab.bounding_box(css(".band.clash")), tab.bounding_box(css(".note.leftward")))
  expect (note.x + note.width - (clash.x + clash.width / 2.0)).abs() < 1.0
}

test "a license that she's amending is drawn as it stands, and never as a clash" {
  tab = open_amending("Halden Outdoor")
  expect tab.is_visible("Nothing stands in the way of these dates")
  expect tab.count(css(".band.clash, .offer")) == 0

  end_on(tab, "2028-03-31")
  expect tab.texts(css(".headline, .offer .caption, .note")) == [
    "The request runs into Aster Airlines",
    "It would fit through Dec 31, 2027",
    "It would fit from Jul 1, 2028",
    "As it stands",
    "Same days, but another territory",
    "Clashes for 91 days in the US & Canada",
  ]
  expect drawn(tab, ".advertising .bar")[0] == dates("2027-01-01", "2027-08-31")
  expect drawn(tab, ".band.clash") == [dates("2028-01-01", "2028-03-31")]
  expect drawn(tab, ".offer .bar")[0] == dates("2027-01-01", "2027-12-31")
}

test "a license that she's amending stays on the chart when the request moves far from it" {
  tab = ask_for_billboards("2040-01-01", "2040-01-31")
  grant_to(tab, "Pier Coffee")
  amend(tab, "Pier Coffee")
  tab.click("Change dates")
  tab.type("First day", "2027-09-01")
  tab.click("1 month")
  expect tab.is_visible("As it stands")
}

test "a license that's outside the chart is counted under it" {
  tab = ask_for_billboards("2040-01-01", "2040-01-31")
  grant_to(tab, "Pier Coffee")
  expect tab.has_text(css("figcaption"), "Not shown: 1 license outside these dates.")
}

test "a license that's outside the chart still refuses a request" {
  grant_to(ask_for_billboards("2040-01-01", "2040-01-31", exclusivity: "Exclusive"), "Pier Coffee")
  tab = ask_for_billboards("2040-01-31", "2040-02-09")
  expect tab.texts(css(".clash-reason strong, .free-start")) == ["Pier Coffee", "February 1, 2040"]
}
