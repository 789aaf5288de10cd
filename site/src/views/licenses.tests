import test_tabs { css, open_tab, wait }
import ./obstacles { clear_obstacle, each_obstacle, unheard_by }
import ./steps {
  ask_for_billboards, end_on, grant_to, open_amending, open_license, remove_license, renew_license,
  rows,
}

with test_tabs

test "the table lists each license by its start, with the fee that was quoted" {
  tab = ask_for_billboards("2027-09-01", "2027-09-30")
  grant_to(tab, "Pier Coffee")
  expect rows(tab) == [
    "Halden Outdoor Advertising US & Canada Jan 1, 2027 Aug 31, 2027 Exclusive $9,360",
    "The Sunday Courier Editorial UK & Ireland Feb 1, 2027 Jul 31, 2027 Exclusive $1,260",
    "Tidewater Bank Advertising UK & Ireland, Mainland Europe Jun 1, 2027 Feb 29, 2028"
      + " Non-exclusive $2,592",
    "Larkspur Books Editorial Worldwide Aug 1, 2027 Apr 30, 2028 Non-exclusive $1,152",
    "Pier Coffee Advertising US & Canada Sep 1, 2027 Sep 30, 2027 Non-exclusive $2,600",
    "Aster Airlines Advertising US & Canada, Asia-Pacific Jan 1, 2028 Jun 30, 2028"
      + " Exclusive $2,700",
    "Terra Magazine Editorial Mainland Europe Jun 1, 2028 Aug 31, 2028 Exclusive $1,050",
  ]
}

test "the table sorts by fee, and has a footer only past ten rows" {
  set_time_limit(120s)
  tab = open_tab("/")
  tab.click(css("th button", text: "Fee"))
  expect tab.texts(css("tbody tr:has(.client) td:last-child"))
    == ["$1,050", "$1,152", "$1,260", "$2,592", "$2,700", "$9,360"]

  for from in ["Jun 1, 2028", "Sep 1, 2028", "Dec 1, 2028", "Mar 1, 2029"] {
    renew_license(tab, "Terra Magazine", from: from)
    wait(15s)  // Its message goes, and no longer covers the table.
  }

  expect rows(tab).size == 10 and not tab.has_text(css("#licenses"), "1–10")
  renew_license(tab, "Terra Magazine", from: "Jun 1, 2029")
  expect rows(tab).size == 11 and tab.is_visible("1–11 of 11")
}

test "a license's terms can be read again and copied" {
  tab = open_tab("/")
  open_license(tab, "Terra Magazine")
  expect tab.has_text(css("dialog"), "for 92 days, from June 1, 2028 through August 31, 2028")
  tab.click("Copy the terms")
  expect tab.copied()?.replace("\n", " ") == tab.texts(css("dialog .terms")).first()
}

test "removing a license frees the request, and Undo refuses it again" {
  tab = ask_for_billboards("2027-08-01", "2027-08-30")
  remove_license(tab, "Halden Outdoor")
  expect tab.is_visible("Clear to license")
  tab.click("Undo")
  expect tab.is_visible("Refused for these dates") and tab.count(css("dialog")) == 0
}

test "Undo can't bring back a license whose rights have been granted since" {
  tab = ask_for_billboards("2027-08-01", "2027-08-30")
  remove_license(tab, "Halden Outdoor")
  grant_to(tab, "Pier Coffee")
  tab.click("Undo")
  expect tab.is_visible("Halden Outdoor can't be put back, since a newer license clashes with it.")
  expect not tab.texts(css(".client")).has("Halden Outdoor")
}

test "a refused Undo that she dismisses is gone for good" {
  tab = ask_for_billboards("2027-08-01", "2027-08-30")
  remove_license(tab, "Halden Outdoor")
  grant_to(tab, "Pier Coffee")
  tab.click("Undo")
  expect tab.is_visible("Try again")
  tab.click(css("[data-kind=error] [aria-label=Dismiss]"))
  remove_license(tab, "Pier Coffee")
  expect rows(tab).size == 5 and not tab.texts(css(".client")).has("Halden Outdoor")
  expect not tab.is_visible("Try again")
}

test "Undo puts back a renewal even if the license has been renewed again" {
  tab = open_tab("/")
  renew_license(tab, "Tidewater Bank")
  remove_license(tab, "Tidewater Bank", from: "Mar 1, 2028")
  renew_license(tab, "Tidewater Bank")
  expect tab.has_text(css(".toast:nth-of-type(2)"), "Removed Tidewater Bank.")
  tab.click(css(".toast:nth-of-type(2) button", text: "Undo"))
  renewal = "Tidewater Bank Advertising UK & Ireland, Mainland Europe Mar 1, 2028 Nov 30, 2028"
    + " Non-exclusive $2,592"
  expect rows(tab).size == 8 and rows(tab).count(row => row == renewal) == 2
}

test "an Undo that can't be saved doesn't lose the license" {
  tab = open_tab("/")
  remove_license(tab, "Halden Outdoor")
  tab.set_storage_full(true)
  tab.click("Undo")
  expect tab.is_visible("Try again")
}

test "whatever stops an Undo, the license can be put back once that's gone" {
  tab = ask_for_billboards("2027-08-01", "2027-08-30")
  rows_at_first = tab.texts(css("tbody tr"))
  remove_license(tab, "Halden Outdoor")
  without_it = tab.stored(:unsent, "ledger")

  obstacle = each_obstacle(except: [:changed, :removed])
  obstacle.raise(tab, "Halden Outdoor")
  for control in ["Undo", "Try again"] { tab.click(control) }
  wait(10m)
  reason = if obstacle == :clash { "a newer license clashes with it" } else { obstacle.reason }
  expect tab.is_visible("Halden Outdoor can't be put back, since {reason}.")

  clear_obstacle(tab, without_it)
  tab.click("Try again")
  expect tab.texts(css("tbody tr")) == rows_at_first and not tab.is_visible("Try again")
}

test "Undo doesn't list a license twice if it has come back meanwhile" {
  tab = open_tab("/")
  remove_license(tab, "Larkspur Books")

  // Clearing the browser's data brings the samples back.
  tab.store(:local, "ledger", none)
  tab.store(:unsent, "ledger", none)
  tab.click("Undo")
  expect tab.count(css(".client", text: "Larkspur Books")) == 1
}

test "a sample that's put back among newer samples opens its own terms" {
  open_tab("/").close()
  wait(24h * 45)
  tab = open_tab("/")
  remove_license(tab, "Tidewater Bank")
  tab.store(:local, "ledger", none)
  tab.store(:unsent, "ledger", none)
  tab.click("Undo")
  open_license(tab, "Tidewater Bank", from: "Jun 1, 2027")
  expect tab.has_text(css("dialog"), "from June 1, 2027")
}

test "once every sample is removed, they stay away" {
  tab = open_tab("/")
  for client in tab.texts(css(".client")) { remove_license(tab, client) }
  tab.reload()
  expect tab.is_visible("Every right is still yours to grant")
  expect tab.is_visible("None yet. A quote that you record as granted is listed here.")
}

test "Undo in one tab doesn't open a dialog in another" {
  (reader, other) = (open_tab("/"), open_tab("/"))
  open_license(reader, "Terra Magazine")
  remove_license(other, "Terra Magazine")
  other.click("Undo")
  expect reader.count(css("dialog")) == 0
}

test "a dialog stays open just until its license first leaves the list" {
  tab = open_tab("/")
  remove_license(tab, "Aster Airlines")
  with_it = tab.stored(:unsent, "ledger") else panic("nothing was saved")
  lists: List<Text> = [with_it, `{"licenses":[]}`, "damaged"]
  open_license(tab, "Terra Magazine")
  var has_left = false
  for list in [each(lists), each(lists)] {
    tab.store(:unsent, "ledger", list)
    has_left = has_left or list != with_it
    expect (tab.count(css("dialog")) == 0) == has_left
  }
}

test "a removal's Undo doesn't list a license twice if it has come back and been amended" {
  tab = open_tab("/")
  remove_license(tab, "Larkspur Books")
  tab.store(:local, "ledger", none)
  tab.store(:unsent, "ledger", none)
  other = open_amending("Larkspur Books")
  end_on(other, "2028-03-31")
  other.click("Save the amendment")

  listed = rows(other)
  tab.click("Undo")
  expect rows(tab) == listed
  expect tab.is_visible(
    "Larkspur Books can't be put back, since it's listed already, on other terms."
  )
}

test "a removal's Undo keeps an amendment that the tab hadn't heard of" {
  (tab, other) = (open_tab("/"), open_amending("Halden Outdoor"))
  remove_license(other, "Terra Magazine")
  end_on(other, "2027-12-31")
  unheard_by(tab, () => other.click("Save the amendment"))

  listed = rows(other)
  expect rows(tab) != listed
  remove_license(tab, "Halden Outdoor")
  tab.click("Undo")
  expect rows(tab) == listed
}

test "a dialog's buttons are on one line, or in pairs on a phone" {
  set_time_limit(120s)
  tab = open_tab("/")
  open_license(tab, "Terra Magazine")
  for width in [340, 560, 561, 1280] {
    tab.resize(width, 700)
    tops = tab.bounding_boxes(css(".dialog-actions button")).map(box => box.y)
    on_its_line: List<Int> = if width > 560 { [5, 5, 5, 5, 5] } else { [2, 2, 2, 2, 1] }
    expect tops.map(top => Int(tops.count(it => it == top))) == on_its_line
    expect not tab.overflows_horizontally(css("dialog"))
  }
}
