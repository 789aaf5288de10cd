import test_tabs { css, open_tab }
import ../views/steps { ask_for_billboards, entered, rows }

with test_tabs

test "the client's name outlasts a reload, as her answers do" {
  tab = ask_for_billboards("2027-09-01", "2027-09-30", exclusivity: "Exclusive")
  tab.type("Client's name", "Pier Coffee")
  tab.reload()
  expect tab.value("Client's name") == "Pier Coffee"
}

test "a reload changes nothing that the page shows of a finished request" {
  tab = ask_for_billboards("2027-09-01", "2027-09-30", exclusivity: "Exclusive")
  tab.type("Client's name", each("Pier Coffee", " Café “Zoë” "))
  last_step = each("right", "left", "Start over")
  if last_step == "Start over" {
    tab.click(last_step)
  } else {
    tab.press_in(css(".request .bar"), last_step)
  }

  before = tab.screen()
  tab.reload()
  expect tab.screen() == before
}

// These are spelled out, so that renaming a slot or a field can't go unnoticed.
const saved_by_an_earlier_version: List<(Text, Text)> = [
  (
    "answers",
    `{"use":"advertising","placement":"outdoor","regions":["latin_america"],`
      + `"first_day":"2027-03-15","last_day":"2028-03-14","is_exclusive":false}`,
  ),
  ("client", `"Pier Coffee"`),
  ("agreed_fee", `"4000"`),
  (
    "amendment",
    `{"answers":{"use":"advertising","placement":"outdoor","regions":["north_america"],`
      + `"first_day":"2027-01-01","last_day":"2027-12-31","is_exclusive":true},`
      + `"client":"Halden Group","agreed_fee":"$11,000","original":{"id":"halden-20819",`
      + `"client":"Halden Outdoor","rights":{"usage":{"advertising":"outdoor"},`
      + `"territory":["north_america"],"period":{"first":20819,"last":21061},`
      + `"is_exclusive":true},"fee":9360}}`,
  ),
]

test "a request and an unfinished amendment that an earlier version saved still open" {
  tab = open_tab("/")
  for (slot, text) in saved_by_an_earlier_version { tab.store(:session, slot, text) }
  tab.reload()
  expect entered(tab)[3..] == ["Jan 1 – Dec 31, 2027", "Exclusive", "Halden Group", "$11,000"]
  tab.click("Save the amendment")
  expect rows(tab)[0]
    == "Halden Group Advertising US & Canada Jan 1, 2027 Dec 31, 2027 Exclusive $11,000"
  expect entered(tab) == [
    "Advertising", "Billboards and transit", "Latin America", "Mar 15, 2027 – Mar 14, 2028",
    "Non-exclusive", "Pier Coffee", "4000",
  ]
}
