import test_tabs { BrowserTab, css, open_tab }
import ./steps {
  answers_shown, ask_for_billboards, choose_exclusivity, grant_to, quote_the_year, rows, sums_shown,
  toggle_regions,
}

with test_tabs

test "a free request ends with an itemized fee and its terms" {
  tab = ask_for_billboards("2027-09-01", "2027-11-30", exclusivity: "Exclusive")
  toggle_regions(tab, ["Latin America"])
  expect tab.is_focused(css("#outcome"))
  expect tab.texts(css("#outcome dl > div")) == [
    "Billboards and transit base rate $2,600",
    "2 regions +20% $520",
    "Up to 3 months +25% $780",
    "Exclusive +100% $3,900",
    "Fee $7,800",
  ]
  expect tab.texts(css(".terms")) == [
    [
      "You may use “Murmuration” to advertise on billboards and transit.",
      "The license covers the US & Canada and Latin America.",
      "It runs for 91 days, from September 1, 2027 through November 30, 2027.",
      "It's exclusive, so nobody else gets advertising use in that territory on those days.",
      "The fee is $7,800, and the photographer keeps the copyright.",
    ].join(" "),
  ]
}

test "two years where nobody holds a license are charged as two" {
  tab = open_tab("/")
  for control in ["Advertising", "Billboards and transit", "Latin America"] { tab.click(control) }
  expect tab.texts(css(".headline")) == ["No license could stand in the way"]
  for control in ["Continue", "2 years", "Continue", "Non-exclusive"] { tab.click(control) }
  expect answers_shown(tab)[3] == "Mar 1, 2027 – Feb 28, 2029"
  expect tab.texts(css(".fee-line"))[2] == "Up to 2 years +120% $3,120"
  expect sums_shown(tab) == ["Fee $5,720"]
}

test "an abandoned placement is left out of the quote, and is there again if she goes back" {
  tab = ask_for_billboards("2027-09-01", "2027-11-30")
  for control in ["Change use", "Editorial"] { tab.click(control) }
  expect tab.count(css("#outcome")) == 0
  tab.click("Up to 100,000 copies")
  tab.click("Copy the quote")
  expect tab.copied() == """
    License quote for “Murmuration”

    Up to 100,000 copies (base rate): $320
    1 region (included): $0
    Up to 3 months (+25%): $80
    Non-exclusive (included): $0
    Total: $400

    You may use “Murmuration” editorially, in a print run of up to 100,000 copies.
    The license covers the US & Canada.
    It runs for 91 days, from September 1, 2027 through November 30, 2027.
    It isn't exclusive, so others may use the picture too.
    The fee is $400, and the photographer keeps the copyright.
    """

  for control in ["Change use", "Advertising"] { tab.click(control) }
  expect tab.texts(css(".total")) == ["Fee $3,250"]
}

test "a refusal names the clash, keeps her answers and offers the earliest free start" {
  tab = ask_for_billboards("2027-08-20", "2027-09-18")
  expect tab.texts(css(".clash-reason")) == [
    "Halden Outdoor holds exclusive advertising rights in the US & Canada"
      + " for 12 days of this request (Aug 20 – Aug 31, 2027).",
  ]
  expect answers_shown(tab) == [
    "Advertising",
    "Billboards and transit",
    "US & Canada",
    "Aug 20 – Sep 18, 2027",
    "Non-exclusive",
  ]
  expect tab.texts(css(".free-start")) == ["September 1, 2027"] and tab.count(css(".total")) == 0
  expect tab.is_visible("The same 30 days would end on September 30, 2027.")
  tab.click("Quote from that day")
  expect answers_shown(tab)[3] == "Sep 1 – Sep 30, 2027"
  expect tab.texts(css(".total")) == ["Fee $2,600"]
}

test "an exclusive request is refused by a non-exclusive license too, and each clash is named" {
  tab = ask_for_billboards("2027-08-20", "2027-09-18", exclusivity: "Exclusive")
  toggle_regions(tab, ["Mainland Europe"])
  expect tab.texts(css(".clash-reason strong")) == ["Halden Outdoor", "Tidewater Bank"]
  expect tab.texts(css(".clash-reason"))[1]
    == "Tidewater Bank holds non-exclusive advertising rights in mainland Europe"
      + " for 30 days of this request (Aug 20 – Sep 18, 2027), so it can't be exclusive."
  expect tab.texts(css(".free-start")) == ["July 1, 2028"]
}

test "a free start before the one that was asked for can be taken instead" {
  tab = ask_for_billboards("2028-02-01", "2028-02-10")
  expect tab.texts(css(".free-start")) == ["July 1, 2028"]
  expect tab.texts(css(".sooner strong")) == ["September 1, 2027"]
  tab.click("Quote from the sooner day")
  expect answers_shown(tab)[3] == "Sep 1 – Sep 10, 2027" and tab.is_visible("Clear to license")
}

test "an agreed fee is the fee in the lines, the terms, the copied quote and the record" {
  tab = open_tab("/")
  quote_the_year(tab)
  expect sums_shown(tab) == ["Fee $4,680"]
  tab.type("Agreed fee", "4,680")
  expect sums_shown(tab) == ["Fee $4,680"]
  tab.type("Agreed fee", "$5,000")
  expect sums_shown(tab) == ["Adjustment as agreed +$320", "Fee $5,000"]
  tab.type("Agreed fee", "0")
  expect sums_shown(tab) == ["Adjustment as agreed −$4,680", "Fee $0"]
  tab.type("Agreed fee", "4000")
  expect sums_shown(tab) == ["Adjustment as agreed −$680", "Fee $4,000"]
  expect tab.has_text(css(".terms"), "The fee is $4,000,")

  tab.click("Copy the quote")
  copied = tab.copied() else panic("nothing was copied")
  expect copied.contains("(included): $0\nAdjustment (as agreed): −$680\nTotal: $4,000\n\n")
  expect copied.contains("The fee is $4,000,")

  grant_to(tab, "Pier Coffee")
  expect rows(tab)[2]
    == "Pier Coffee Advertising Latin America Mar 15, 2027 Mar 14, 2028 Non-exclusive $4,000"
}

test "an agreed fee that isn't whole dollars is explained, and blocks copying and recording" {
  tab = open_tab("/")
  quote_the_year(tab, client: "Pier Coffee")
  for typed in ["12.50", "-5", "abc", "10000000"] {
    tab.type("Agreed fee", typed)
    expect tab.is_visible("Give whole dollars from $0 to $9,999,999, or leave it empty.")
    expect tab.is_disabled("Copy the quote") and tab.is_disabled("Record as granted")
    tab.press_in("Client's name", "enter")
    expect rows(tab).size == 6
  }

  tab.type("Agreed fee", "")
  expect tab.is_enabled("Copy the quote") and tab.is_enabled("Record as granted")
  expect not tab.has_text(css("#outcome"), "Give whole dollars")
}

test "an agreed fee outlasts a reload, a name and the same answer, but not a different one" {
  tab = open_tab("/")
  quote_the_year(tab)
  tab.type("Agreed fee", "4000")
  tab.type("Client's name", "Pier Coffee")
  choose_exclusivity(tab, "Non-exclusive")
  tab.reload()
  expect tab.value("Agreed fee") == "4000"
  choose_exclusivity(tab, "Exclusive")
  expect tab.value("Agreed fee") == "" and sums_shown(tab) == ["Fee $9,360"]
  choose_exclusivity(tab, "Non-exclusive")
  expect tab.value("Agreed fee") == "" and tab.value("Client's name") == "Pier Coffee"
}

test "every other way of changing the request empties the agreed fee too" {
  tab = open_tab("/")
  quote_the_year(tab)
  changes: List<List<Text>> = [
    ["Change use", "Editorial", "Up to 10,000 copies"],
    ["Change print run", "Up to 100,000 copies"],
    ["Change use", "Advertising"],
    ["Change placement", "Web and social media"],
    ["Change territory", "Africa & Middle East"],
    ["Change dates", "1 month"],
  ]
  for controls in changes {
    expect_emptied(tab, () => {
      for control in controls { tab.click(control) }
    })
  }

  expect_emptied(tab, () => tab.type("Last day", "2027-09-30"))
  expect_emptied(tab, () => tab.type("First day", "2027-09-01"))
  expect_emptied(tab, () => tab.press_in(css(".request .bar"), "right"))
  expect_emptied(tab, () => toggle_regions(tab, ["Worldwide"]))
}

fn expect_emptied(tab: BrowserTab, change: fn()) {
  tab.type("Agreed fee", "4000")
  change()
  expect tab.value("Agreed fee") == ""
}
