import json
import test_tabs { BrowserTab, css, open_blank_tab, open_tab, wait }
import ../rules/examples { exclusive, ledger_of, non_exclusive }
import ./obstacles { clear_obstacle, each_obstacle, unheard_by }
import ./steps {
  amend, ask_for_billboards, ask_for_web_ads, end_on, entered, grant_to, open_amending,
  open_license, quote_the_year, remove_license, renew_license, rows, toggle_regions,
}

with test_tabs

fn renew_terra(tab: BrowserTab) { renew_license(tab, "Terra Magazine", from: "Jun 1, 2028") }

test "one click adds the same again, in every tab, and Undo takes it out" {
  (tab, other) = (open_tab("/"), open_tab("/"))
  samples = rows(tab)
  renew_terra(tab)
  expect tab.is_visible("Renewed Terra Magazine for Sep 1 – Nov 30, 2028, at $1,050.")
  added = "Terra Magazine Editorial Mainland Europe Sep 1, 2028 Nov 30, 2028 Exclusive $1,050"
  expect rows(tab) == samples + [added] and rows(other) == rows(tab)
  open_license(other, "Terra Magazine", from: "Sep 1, 2028")
  expect other.has_text(css("dialog"), "in a print run of up to 1 million copies")

  tab.click("Undo")
  expect rows(tab) == samples and rows(other) == samples and rows(open_tab("/")) == samples
}

test "a license is renewed only once, but its renewal can be renewed" {
  tab = open_tab("/")
  samples = rows(tab)
  for _ in 0..2 { renew_license(tab, "Tidewater Bank", from: "Jun 1, 2027") }
  expect tab.is_visible("Tidewater Bank is already renewed for Mar 1 – Nov 30, 2028.")
  expect rows(tab).size == 7

  renew_license(tab, "Tidewater Bank", from: "Mar 1, 2028")
  if each(false, true) { tab.reload() }
  held = "Tidewater Bank Advertising UK & Ireland, Mainland Europe"
  expect rows(tab).size == 8
  expect rows(tab).filter(row => not samples.has(row)) == [
    "{held} Mar 1, 2028 Nov 30, 2028 Non-exclusive $2,592",
    "{held} Dec 1, 2028 Aug 31, 2029 Non-exclusive $2,592",
  ]
}

// Renews Tidewater Bank, amends the renewal, and renews the first license again.
fn renew_again_after(make_change: fn(BrowserTab)) -> BrowserTab {
  tab = open_tab("/")
  renew_license(tab, "Tidewater Bank", from: "Jun 1, 2027")
  amend(tab, "Tidewater Bank", from: "Mar 1, 2028")
  make_change(tab)
  tab.click("Save the amendment")
  wait(15s)  // Earlier messages go.
  renew_license(tab, "Tidewater Bank", from: "Jun 1, 2027")
  tab
}

test "Renew doesn't sell again what an amended renewal still holds, even for one day" {
  is_wider = each(true, false)
  tab = renew_again_after(it => {
    if is_wider { toggle_regions(it, ["Latin America"]) } else { end_on(it, "2028-03-01") }
  })

  held = if is_wider { "Mar 1 – Nov 30, 2028" } else { "Mar 1, 2028" }
  expect rows(tab).size == 7
  expect tab.is_visible(
    "Tidewater Bank can't be renewed for Mar 1 – Nov 30, 2028,"
      + " since they already hold some of those rights for {held}."
  )
}

test "another placement is another sale" {
  tab = renew_again_after(it => {
    for control in ["Change placement", "Web and social media"] { it.click(control) }
  })

  expect rows(tab).size == 8
  expect tab.is_visible("Renewed Tidewater Bank for Mar 1 – Nov 30, 2028, at $2,592.")
}

test "a renewal keeps the fee that was agreed" {
  tab = open_tab("/")
  quote_the_year(tab, client: "Pier Coffee", agreed_fee: "$4,000")
  tab.click("Record as granted")
  renew_license(tab, "Pier Coffee", from: "Mar 15, 2027")
  expect rows(tab)
    .has("Pier Coffee Advertising Latin America Mar 15, 2028 Mar 14, 2029 Non-exclusive $4,000")
}

fn renew_web_ads(first: Str, last: Str) -> BrowserTab {
  tab = ask_for_web_ads(first, last)
  grant_to(tab, "Pier Coffee")
  renew_license(tab, "Pier Coffee")
  tab
}

test "a renewal runs for as many days or months, in the past or to the calendar's last day" {
  (first, last, renewed) = each(
    ("2027-01-10", "2027-01-19", "Jan 20, 2027 Jan 29, 2027"),
    ("2027-12-31", "2028-01-30", "Jan 31, 2028 Feb 29, 2028"),
    ("9999-11-01", "9999-11-30", "Dec 1, 9999 Dec 31, 9999"),
  )
  expect rows(renew_web_ads(first, last))
    .has("Pier Coffee Advertising Latin America {renewed} Non-exclusive $750")
}

test "a name that's spelled another way is the same client, and is saved as she typed it" {
  (april, may, is_one_client) = each(
    ("Weiß Verlag", "WEISS VERLAG", true),
    ("Caf\u{e9}", "Cafe\u{301}", true),
    ("Pier Coffee", "Pier  Coffee", true),
    ("Pier Coffee", "Pier\u{a0}Coffee", true),
    ("Café", "Cafe", false),
  )
  grant_to(ask_for_web_ads("2027-04-01", "2027-04-30"), april)
  grant_to(ask_for_web_ads("2027-05-01", "2027-05-31"), may)
  tab = open_tab("/")
  renew_license(tab, april, from: "Apr 1, 2027")
  expect rows(tab).size == if is_one_client { 8 } else { 9 }
  expect tab.is_visible("{april} is already renewed for May 1 – May 31, 2027.") == is_one_client
  saved = tab.stored(:unsent, "ledger") else panic("nothing was saved")
  expect saved.contains("\"{april}\"") and saved.contains("\"{may}\"")
}

test "a renewal that would end after the year 9999 isn't added" {
  tab = renew_web_ads("9999-12-01", "9999-12-20")
  expect tab.is_visible(
    "Pier Coffee can't be renewed, since the renewal would end after December 31, 9999."
  )
  expect rows(tab).size == 7
}

test "renewing neither uses nor changes her request, or an unfinished amendment" {
  tab = open_tab("/")
  quote_the_year(tab, client: "Pier Coffee", agreed_fee: "$4,000")
  request = entered(tab)
  renew_terra(tab)
  expect entered(tab) == request

  amend(tab, "Aster Airlines")
  toggle_regions(tab, ["Latin America"])
  amendment = entered(tab)
  renew_license(tab, "Aster Airlines", from: "Jan 1, 2028")
  expect rows(tab).has(
    "Aster Airlines Advertising US & Canada, Asia-Pacific Jul 1, 2028 Dec 31, 2028 Exclusive $2,700"
  )
  expect entered(tab) == amendment and not tab.is_disabled("Save the amendment")
  tab.click("Cancel the amendment")
  expect entered(tab) == request
}

test "a renewal that would clash isn't added, and each clash is named" {
  tab = ask_for_billboards("2027-09-01", "2027-09-30")
  grant_to(tab, "Halden Outdoor")
  before = rows(tab)
  renew_license(tab, "Halden Outdoor", from: "Jan 1, 2027")
  wait(9s)
  expect rows(tab) == before
  expect tab.is_visible(
    "Halden Outdoor can't be renewed for Sep 1, 2027 – Apr 30, 2028, since that clashes with"
      + " Aster Airlines (Jan 1 – Jun 30, 2028) and Halden Outdoor (Sep 1 – Sep 30, 2027)."
  )
  wait(2s)
  expect tab.count(css(".toast")) == 0
}

test "a message with a long name and many clashes fits on a phone" {
  set_time_limit(120s)
  name = "Pier".repeat(30)
  var ledger = ledger_of(List.filled(40, non_exclusive("2027-07-01", "2027-07-31")))
  ledger.grant(examples.license(name, exclusive("2027-06-01", "2027-06-30")))
  open_blank_tab().store(:local, "ledger", json.encode(ledger))
  tab = open_tab("/")
  tab.resize(340, 700)
  renew_license(tab, name, from: "Jun 1, 2027")
  expect tab.has_text(css(".toast"), "and 39 (Jul 1 – Jul 31, 2027).")
  expect tab.bounding_box(css(".toast")).y > 0.0 and not tab.overflows_horizontally(css(".toast"))
}

test "a renewal follows the saved license, even if the tab hasn't heard that it was amended" {
  tab = open_tab("/")
  remove_license(tab, "Aster Airlines")
  unheard_by(tab, () => {
    other = open_amending("Terra Magazine")
    end_on(other, "2028-06-30")
    other.type("Agreed fee", "900")
    other.type("Client's name", "Terra Media")
    other.click("Save the amendment")
  })

  renew_terra(tab)
  expect tab.is_visible("Renewed Terra Media for Jul 1 – Jul 31, 2028, at $900.")
  expect tab.count(css(".client", text: "Terra Media")) == 2
}

fn expect_renewal_stopped(message: Str, get_in_the_way: fn(BrowserTab)) {
  tab = open_tab("/")
  remove_license(tab, "Aster Airlines")
  unheard_by(tab, () => get_in_the_way(tab))

  saved = tab.stored(:unsent, "ledger")
  renew_terra(tab)
  expect tab.is_visible(message) and tab.stored(:unsent, "ledger") == saved
}

test "a license isn't renewed again by a tab that hasn't heard of its renewal" {
  message = "Terra Magazine is already renewed for Sep 1 – Nov 30, 2028."
  expect_renewal_stopped(message, _ => renew_terra(open_tab("/")))
}

test "whatever else a tab hasn't heard of that stops a renewal, it changes nothing and says why" {
  obstacle = each_obstacle(except: [:changed, :clash])
  outcome = if obstacle == :removed {
    "Terra Magazine can't be renewed"
  } else {
    "Nothing was changed"
  }

  expect_renewal_stopped(
    "{outcome}, since {obstacle.reason}.",
    it => obstacle.raise(it, "Terra Magazine"),
  )
}

test "each Undo takes out its own renewal, and leaves a later one and her answers" {
  tab = open_tab("/")
  quote_the_year(tab, client: "Pier Coffee", agreed_fee: "$4,000")
  (samples, request) = (rows(tab), entered(tab))
  renew_terra(tab)
  renew_license(open_tab("/"), "Terra Magazine", from: "Sep 1, 2028")
  tab.click("Undo")
  later = "Terra Magazine Editorial Mainland Europe Dec 1, 2028 Feb 28, 2029 Exclusive $1,050"
  expect rows(tab) == samples + [later] and entered(tab) == request
}

fn amend_the_renewal(tab: BrowserTab) {
  amend(tab, "Terra Magazine", from: "Sep 1, 2028")
  tab.type("Agreed fee", "$900")
}

test "Undo leaves a renewal that another tab has amended" {
  (tab, other) = (open_tab("/"), open_tab("/"))
  renew_terra(tab)
  amend_the_renewal(other)
  other.click("Save the amendment")
  tab.click("Undo")
  expect tab.has_text(css("[data-kind=error]"), "since the license has changed.")
  expect rows(tab).size == 7 and rows(tab)[6].ends_with("Nov 30, 2028 Exclusive $900")
}

test "Undo keeps an unfinished amendment of the renewal, and says that it can't be saved" {
  tab = open_tab("/")
  renew_terra(tab)
  amend_the_renewal(tab)
  amendment = entered(tab)
  tab.click("Undo")
  expect rows(tab).size == 6 and entered(tab) == amendment
  expect tab.has_text(css(".alert"), "can't be saved, since the license has been removed.")
}

test "whatever stops an Undo, it changes nothing, says why, and works once that's gone" {
  tab = open_tab("/")
  samples = rows(tab)
  renew_terra(tab)
  renewed = tab.stored(:unsent, "ledger")

  obstacle = each_obstacle(except: [:clash])
  unheard_by(tab, () => obstacle.raise(tab, "Terra Magazine", from: "Sep 1, 2028"))
  obstructed = tab.stored(:unsent, "ledger")
  tab.click("Undo")
  expect tab.is_visible("The renewal for Terra Magazine can't be undone, since {obstacle.reason}.")
  expect tab.stored(:unsent, "ledger") == obstructed

  clear_obstacle(tab, renewed)
  tab.click("Try again")
  expect rows(tab) == samples and not tab.is_visible("Try again")
}
