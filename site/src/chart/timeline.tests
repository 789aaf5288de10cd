import test_tabs { BrowserTab, css, open_tab }
import ../rules/examples { dates, day }
import ../rules/period { Period }

with test_tabs

// Reads dates off the screen as a person would, by measuring against the ticks for 2027 and 2028.
fn drawn(tab: BrowserTab, selector: Str) -> List<Period> {
  years = tab.bounding_boxes(css(".tick.year"))
  day_width = (years[1].x - years[0].x) / 365.0
  tab.bounding_boxes(css(selector)).map(box => {
    first = day("2027-01-01") + nearest((box.x - years[0].x) / day_width)
    Period { first, last: first + nearest(box.width / day_width) - 1 }
  })
}

fn nearest(number: F64) -> Int { number.round().to_int() else panic("that isn't a number") }

test "each license is drawn in its lane, across its own dates" {
  tab = open_tab("/")
  expect tab.texts(css(".advertising .caption")) == [
    "Halden Outdoor US & Canada · Jan 1 – Aug 31, 2027",
    "Tidewater Bank UK & Ireland, Mainland Europe · Jun 1, 2027 – Feb 29, 2028",
    "Aster Airlines US & Canada, Asia-Pacific · Jan 1 – Jun 30, 2028",
  ]
  expect drawn(tab, ".advertising .bar.solid")
    == [dates("2027-01-01", "2027-08-31"), dates("2028-01-01", "2028-06-30")]
  expect drawn(tab, ".editorial .bar.solid")
    == [dates("2027-02-01", "2027-07-31"), dates("2028-06-01", "2028-08-31")]
  expect drawn(tab, ".bar:not(.solid)")
    == [dates("2027-08-01", "2028-04-30"), dates("2027-06-01", "2028-02-29")]
}
