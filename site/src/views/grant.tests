import test_tabs { BrowserTab, css, open_blank_tab, open_tab, role, wait }
import ./obstacles { unheard_by }
import ./steps { answers_shown, ask_for_billboards, grant_to, remove_license }

with test_tabs

fn ask_for_september() -> BrowserTab {
  ask_for_billboards("2027-09-01", "2027-09-30", exclusivity: "Exclusive")
}

test "a recorded license is charted, outlasts a reload, and refuses the same request" {
  tab = ask_for_september()
  grant_to(tab, " Pier Coffee ")
  expect answers_shown(tab).is_empty()
  tab.reload()
  expect tab.texts(css(".advertising .caption"))[2]
    == "Pier Coffee US & Canada · Sep 1 – Sep 30, 2027"

  again = ask_for_september()
  expect again.texts(css(".clash-reason strong, .free-start")) == ["Pier Coffee", "October 1, 2027"]
}

test "a license needs a client, whose name is kept through a refusal" {
  tab = ask_for_september()
  tab.type("Client's name", "  ")
  tab.press("enter")
  expect tab.is_disabled("Record as granted") and tab.count(css(".license")) == 6
  tab.type("Client's name", "Pier Coffee")
  tab.press_in(css(".request .bar"), "left")
  tab.click("Quote from that day")
  expect tab.value("Client's name") == "Pier Coffee"
}

test "a grant in one tab turns another tab's quote into a refusal" {
  (first, second) = (ask_for_september(), ask_for_september())
  grant_to(first, "Pier Coffee")
  expect second.texts(css(".clash-reason strong")) == ["Pier Coffee"]
  expect answers_shown(second).size == 5
}

test "a tab that hasn't heard of a grant still can't grant the same rights" {
  tab = ask_for_september()
  remove_license(tab, "Terra Magazine")
  unheard_by(tab, () => grant_to(ask_for_september(), "Pier Coffee"))
  after = tab.stored(:unsent, "ledger")

  grant_to(tab, "Harbor Tea")
  expect tab.is_visible("Another tab has just granted rights that clash with these.")
  expect tab.texts(css(".clash-reason strong")) == ["Pier Coffee"]
  expect tab.stored(:unsent, "ledger") == after
  expect answers_shown(tab)
    == ["Advertising", "Billboards and transit", "US & Canada", "Sep 1 – Sep 30, 2027", "Exclusive"]
}

test "the samples keep their dates as the months go by" {
  open_tab("/").close()
  wait(24h * 45)
  tab = open_tab("/")
  expect tab.texts(css(".advertising .caption"))[0]
    == "Halden Outdoor US & Canada · Jan 1 – Aug 31, 2027"
  expect tab.texts(css(".advertising .note")) == ["Exclusive now, with 139 days to run"]
}

test "licenses that can't be read are left alone, and she's warned" {
  tab = open_blank_tab()
  tab.store(:local, "ledger", "damaged")
  tab.visit("/")
  expect tab.has_text(role(:alert), "couldn't be read")
  expect tab.stored(:local, "ledger") == "damaged"
}

test "a license that can't be saved isn't recorded, and she's warned and keeps her answers" {
  tab = ask_for_september()
  tab.set_storage_full(true)
  grant_to(tab, "Pier Coffee")
  expect tab.has_text(css(".alert"), "couldn't save your licenses")
  expect tab.count(css(".license")) == 6
  expect answers_shown(tab).size == 5 and tab.value("Client's name") == "Pier Coffee"

  tab.set_storage_full(false)
  tab.click("Record as granted")
  tab.reload()
  expect tab.count(css(".license")) == 7
}

test "the next request doesn't inherit the last client's name" {
  tab = ask_for_september()
  grant_to(tab, "Pier Coffee")
  for control in ["Editorial", "Up to 10,000 copies", "Asia-Pacific", "Continue"] {
    tab.click(control)
  }

  for control in ["1 month", "Continue", "Non-exclusive"] { tab.click(control) }
  expect tab.value("Client's name") == ""
}

test "the client's name outlasts a reload, as her answers do" {
  tab = ask_for_september()
  tab.type("Client's name", "Pier Coffee")
  tab.reload()
  expect tab.value("Client's name") == "Pier Coffee"
}

test "a reload changes nothing that the page shows of a finished request" {
  tab = ask_for_september()
  tab.type("Client's name", each("Pier Coffee", " Café “Zoë” "))
  match each(0..3) {
    0 => tab.press_in(css(".request .bar"), "right")
    1 => tab.press_in(css(".request .bar"), "left")
    else => tab.click("Start over")
  }

  before = tab.screen()
  tab.reload()
  expect tab.screen() == before
}
