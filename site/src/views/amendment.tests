import test_tabs { css, open_tab, wait }
import ./obstacles { clear_obstacle, each_obstacle, unheard_by }
import ./steps {
  amend, answers_shown, ask_for_billboards, choose_exclusivity, end_on, entered, grant_to,
  open_amending, quote_the_year, remove_license, rows, sums_shown, toggle_regions,
}

with test_tabs

const save_label = "Save the amendment"

test "a license can be lengthened at an agreed fee, and that can be undone" {
  tab = open_amending("Halden Outdoor")
  var listed = rows(tab)
  expect tab.texts(css(".amending")) == ["Amending the license to Halden Outdoor"]
  expect not tab.is_visible("Start over")
  expect entered(tab) == [
    "Advertising", "Billboards and transit", "US & Canada", "Jan 1 – Aug 31, 2027", "Exclusive",
    "Halden Outdoor", "",
  ]

  end_on(tab, "2027-12-31")
  expect sums_shown(tab) == ["Fee $9,360", "Already agreed $9,360", "Nothing more to pay"]
  tab.click("Copy the quote")
  copied = tab.copied() else panic("nothing was copied")
  expect copied.starts_with("Amendment to the license held by Halden Outdoor")
  expect copied.contains("Total: $9,360\nAlready agreed: $9,360\nNothing more to pay\n")

  tab.type("Agreed fee", "$11,000")
  expect sums_shown(tab)
    == ["Adjustment as agreed +$1,640", "Fee $11,000", "Already agreed $9,360", "To pay $1,640"]
  expect rows(tab) == listed

  tab.click(save_label)
  listed[0] = "Halden Outdoor Advertising US & Canada Jan 1, 2027 Dec 31, 2027 Exclusive $11,000"
  expect rows(tab) == listed and rows(open_tab("/")) == listed and answers_shown(tab).is_empty()

  tab.click("Undo")
  listed[0] = "Halden Outdoor Advertising US & Canada Jan 1, 2027 Aug 31, 2027 Exclusive $9,360"
  expect rows(tab) == listed and rows(open_tab("/")) == listed
}

test "more rights leave something to pay, and fewer something to refund" {
  tab = open_amending("Tidewater Bank")
  choose_exclusivity(tab, "Exclusive")
  expect sums_shown(tab) == ["Fee $5,184", "Already agreed $2,592", "To pay $2,592"]
  choose_exclusivity(tab, "Non-exclusive")
  toggle_regions(tab, ["Mainland Europe"])
  expect sums_shown(tab) == ["Fee $2,160", "Already agreed $2,592", "To refund $432"]
}

test "a discount carries over, but never takes the fee below $0" {
  tab = open_tab("/")
  quote_the_year(tab, agreed_fee: "4000")
  grant_to(tab, "Pier Coffee")
  amend(tab, "Pier Coffee")
  tab.type("Client's name", "Harbor Tea")
  expect sums_shown(tab) == [
    "Adjustment carried over −$680",
    "Fee $4,000",
    "Already agreed $4,000",
    "Nothing more to pay",
  ]

  choose_exclusivity(tab, "Exclusive")
  expect sums_shown(tab)
    == ["Adjustment carried over −$680", "Fee $8,680", "Already agreed $4,000", "To pay $4,680"]

  choose_exclusivity(tab, "Non-exclusive")
  for control in ["Change use", "Editorial", "Up to 10,000 copies"] { tab.click(control) }
  end_on(tab, "2027-04-14")
  expect tab.texts(css(".fee-line"))[0] == "Up to 10,000 copies base rate $180"
  expect sums_shown(tab)
    == ["Adjustment carried over −$180", "Fee $0", "Already agreed $4,000", "To refund $4,000"]
  tab.click(save_label)
  expect rows(tab).size == 7
  expect rows(tab)[2]
    == "Harbor Tea Editorial Latin America Mar 15, 2027 Apr 14, 2027 Non-exclusive $0"
}

test "an amendment that takes the fee to $0 uses up the rest of a discount" {
  tab = open_tab("/")
  quote_the_year(tab, agreed_fee: "$1,000")
  grant_to(tab, "Pier Coffee")
  amend(tab, "Pier Coffee")
  for control in ["Change placement", "Web and social media"] { tab.click(control) }
  expect sums_shown(tab)[1..] == ["Fee $0", "Already agreed $1,000", "To refund $1,000"]
  tab.click(save_label)

  amend(tab, "Pier Coffee")
  for control in ["Change placement", "Billboards and transit"] { tab.click(control) }
  expect sums_shown(tab)
    == ["Adjustment carried over −$1,350", "Fee $3,330", "Already agreed $0", "To pay $3,330"]
}

test "her request is set aside through amendments and reloads, until she cancels or saves" {
  tab = open_tab("/")
  quote_the_year(tab, client: "Pier Coffee", agreed_fee: "4000")
  (request, listed) = (entered(tab), rows(tab))

  amend(tab, "Terra Magazine")
  toggle_regions(tab, ["Asia-Pacific"])
  tab.type("Agreed fee", "1,200")
  tab.type("Client's name", "Terra Media")
  (amendment, screen) = (entered(tab), tab.screen())
  tab.reload()
  expect entered(tab) == amendment and tab.screen() == screen
  amend(tab, "Terra Magazine")
  expect entered(tab) == amendment

  amend(tab, "Aster Airlines")
  expect entered(tab)[5..] == ["Aster Airlines", ""]
  tab.click(each("Cancel the amendment", save_label))
  expect entered(tab) == request and rows(tab) == listed and tab.is_visible("Start over")
  tab.reload()
  expect entered(tab) == request and sums_shown(tab) == ["Adjustment as agreed −$680", "Fee $4,000"]

  amend(tab, "Terra Magazine")
  expect answers_shown(tab)[2] == "Mainland Europe"
}

test "an amendment isn't saved without a name, or with an invalid fee" {
  tab = open_amending("Halden Outdoor")
  if each(true, false) { tab.type("Agreed fee", "12.50") } else { tab.type("Client's name", " ") }
  tab.press_in("Client's name", "enter")
  expect tab.is_disabled(save_label) and tab.stored(:unsent, "ledger") is none
}

test "a refused amendment names only the other license, and offers the latest free last day" {
  tab = open_amending("Halden Outdoor")
  var expected = entered(tab)
  end_on(tab, "2028-03-31")
  expect tab.texts(css(".clash-reason, .free-start, .free-end, .past")) == [
    "Aster Airlines holds exclusive advertising rights in the US & Canada"
      + " for 91 days of this request (Jan 1 – Mar 31, 2028).",
    "July 1, 2028",
    "December 31, 2027",
  ]

  tab.click("Quote through that day")
  expected[3] = "Jan 1 – Dec 31, 2027"
  expect entered(tab) == expected and tab.is_visible("Clear to license")
}

test "no last day is offered if the first day is taken" {
  tab = open_amending("Tidewater Bank")
  toggle_regions(tab, ["US & Canada"])
  expect tab.texts(css(".free-start, .free-end")) == ["July 1, 2028"]
}

test "an offered last day says when it's already past" {
  open_tab("/").close()
  is_past = each(false, true)
  wait(24h * (if is_past { 306 } else { 305 }))
  tab = open_amending("Halden Outdoor")
  end_on(tab, "2028-03-31")
  expect tab.texts(css(".free-end")) == ["December 31, 2027"]
  expect tab.is_visible("That day is already past.") == is_past
  expect tab.is_visible("It would fit through Dec 31, 2027, which is already past") == is_past
}

test "a license that another tab has changed or removed can't be saved over, or brought back" {
  (first, second) = (open_amending("Tidewater Bank"), open_amending("Tidewater Bank"))
  toggle_regions(second, ["Mainland Europe"])
  answers = entered(second)
  if each(true, false) {
    choose_exclusivity(first, "Exclusive")
    first.click(save_label)
    expect second.has_text(css(".alert"), "can't be saved, since the license has changed.")
  } else {
    remove_license(first, "Tidewater Bank")
    expect second.has_text(css(".alert"), "can't be saved, since the license has been removed.")
  }

  listed = rows(first)
  if each(false, true) { second.reload() }
  expect second.is_disabled(save_label) and second.is_disabled("Copy the quote")
  second.press_in("Client's name", "enter")
  expect entered(second) == answers and rows(open_tab("/")) == listed
}

test "Amend starts afresh from a license that another tab has changed" {
  tab = open_amending("Tidewater Bank")
  toggle_regions(tab, ["Latin America"])
  other = open_amending("Tidewater Bank")
  other.type("Agreed fee", "2000")
  other.click(save_label)
  expect tab.texts(css(".alert"))[0]
    .ends_with("To start from its new terms, open it and amend it again.")

  amend(tab, "Tidewater Bank")
  expect tab.count(css(".alert")) == 0 and answers_shown(tab)[2] == "UK & Ireland, Mainland Europe"
  expect sums_shown(tab) == [
    "Adjustment carried over −$592",
    "Fee $2,000",
    "Already agreed $2,000",
    "Nothing more to pay",
  ]
}

test "whatever a tab hasn't heard of, its save changes nothing, says why and keeps her answers" {
  tab = open_amending("Halden Outdoor")
  remove_license(tab, "Terra Magazine")
  end_on(tab, "2027-12-31")
  tab.type("Agreed fee", "11000")
  (answers, before) = (entered(tab), tab.stored(:unsent, "ledger"))

  obstacle = each_obstacle()
  unheard_by(tab, () => obstacle.raise(tab, "Halden Outdoor", clash_day: "2027-12-31"))
  after = tab.stored(:unsent, "ledger")
  tab.click(save_label)
  expect tab.is_visible("Nothing was changed, since {obstacle.reason}.")
  expect tab.stored(:unsent, "ledger") == after

  clear_obstacle(tab, before)
  expect entered(tab) == answers
  tab.click(save_label)
  expect rows(tab)[0].ends_with("Dec 31, 2027 Exclusive $11,000") and rows(tab).size == 5
}

test "days that she gives up are free once she saves, and Undo can't take them from a new client" {
  first = open_amending("Halden Outdoor")
  end_on(first, "2027-06-30")
  expect sums_shown(first) == ["Fee $7,800", "Already agreed $9,360", "To refund $1,560"]
  second = ask_for_billboards("2027-07-01", "2027-07-31")
  for control in ["Change placement", "Web and social media"] { second.click(control) }
  expect second.texts(css(".clash-reason strong")) == ["Halden Outdoor"]

  first.click(save_label)
  expect sums_shown(second) == ["Fee $750"]
  grant_to(second, "Pier Coffee")
  first.click("Undo")
  expect first.has_text(css("[data-kind=error]"), "can't be undone, since another license")
  expect rows(first)[0].ends_with("Jun 30, 2027 Exclusive $7,800") and rows(first).size == 7
}

test "whatever stops an Undo, it says why, and restores the name, terms and fee once that's gone" {
  tab = open_amending("Halden Outdoor")
  listed = rows(tab)
  end_on(tab, "2027-06-30")
  tab.type("Client's name", "Halden Outdoor Group")
  tab.click(save_label)
  amended = tab.stored(:unsent, "ledger")

  obstacle = each_obstacle()
  obstacle.raise(tab, "Halden Outdoor Group")
  obstructed = tab.stored(:unsent, "ledger")
  tab.click("Undo")
  wait(10m)
  expect tab.is_visible(
    "The amendment for Halden Outdoor Group can't be undone, since {obstacle.reason}."
  )
  expect tab.stored(:unsent, "ledger") == obstructed

  clear_obstacle(tab, amended)
  tab.click("Try again")
  expect rows(tab) == listed and not tab.is_visible("Try again")
}
