// The clock starts at 09:00 UTC on March 1, 2027.
import test_tabs { BrowserTab, css, wait }
import ../views/steps { answers_shown, open_at_dates, toggle_regions }

with test_tabs

// Here that's 23:00 on February 28.
const behind = "Pacific/Honolulu"

// Here it's 22:00 on March 1.
const ahead = "Pacific/Auckland"

fn month_offered(tab: BrowserTab) -> (Text, Text) {
  tab.click("1 month")
  (tab.value("First day"), tab.value("Last day"))
}

// Aster holds these days in Asia-Pacific, where nothing is held today.
fn refusal_in(zone: Str) -> BrowserTab {
  tab = open_at_dates(zone: zone)
  toggle_regions(tab, ["US & Canada", "Asia-Pacific"])
  tab.type("First day", "2028-02-01")
  tab.type("Last day", "2028-02-10")
  for control in ["Continue", "Exclusive"] { tab.click(control) }
  tab
}

test "behind UTC, a usual length starts on her own today, which isn't called past" {
  tab = open_at_dates(zone: behind)
  expect month_offered(tab) == ("2027-02-28", "2027-03-27")
  expect tab.is_visible("28 days, counting both ends.")
}

test "ahead of UTC, a usual length starts on her own today" {
  open_at_dates(zone: ahead).close()
  wait(3h)
  expect month_offered(open_at_dates(zone: ahead)) == ("2027-03-02", "2027-04-01")
}

test "behind UTC, the sooner offer is her own today, and is quoted from that day" {
  tab = refusal_in(behind)
  expect answers_shown(tab)[3] == "Feb 1 – Feb 10, 2028"
  expect tab.texts(css(".sooner strong")) == ["February 28, 2027"]
  expect tab.texts(css(".offer .caption"))[0] == "It would fit from Feb 28, 2027"
  tab.click("Quote from the sooner day")
  expect answers_shown(tab)[3] == "Feb 28 – Mar 9, 2027" and tab.is_visible("Clear to license")
}

test "ahead of UTC, the sooner offer moves on at her midnight, and her dates don't" {
  tab = refusal_in(ahead)
  wait(119m)
  expect tab.texts(css(".sooner strong")) == ["March 1, 2027"]
  wait(2m)
  expect tab.texts(css(".sooner strong")) == ["March 2, 2027"]
  expect tab.texts(css(".offer .caption"))[0] == "It would fit from Mar 2, 2027"
  expect answers_shown(tab)[3] == "Feb 1 – Feb 10, 2028"
}

test "the samples are dated from her own month" {
  expect open_at_dates(zone: behind).texts(css(".advertising .caption"))[0]
    == "Halden Outdoor US & Canada · Dec 1, 2026 – Jul 31, 2027"
}

test "an offered start says that it's already past, from her midnight on" {
  // The samples date from February here, so Halden's exclusive ends on July 31.
  open_at_dates(zone: behind).close()
  wait(24h * 154)
  tab = open_at_dates(zone: behind)
  tab.type("First day", "2027-07-20")
  for control in ["1 month", "Continue", "Exclusive"] { tab.click(control) }
  expect tab.texts(css(".offer .caption, .free-start, .past"))
    == ["It would fit from Aug 1, 2027", "August 1, 2027"]

  wait(61m)
  expect tab.texts(css(".offer .caption, .free-start, .past")) == [
    "It would fit from Aug 1, 2027, which is already past",
    "August 1, 2027",
    "That day is already past.",
  ]
}
