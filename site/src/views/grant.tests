import test_tabs { BrowserTab, css, open_tab }
import ./obstacles { unheard_by }
import ./steps { answers_shown, ask_for_billboards, grant_to, quote_the_year, remove_license, rows }

with test_tabs

fn ask_for_september() -> BrowserTab {
  ask_for_billboards("2027-09-01", "2027-09-30", exclusivity: "Exclusive")
}

test "a recorded license is charted, outlasts a reload, and refuses the same request" {
  tab = ask_for_september()
  grant_to(tab, " Pier Coffee ")
  expect answers_shown(tab).is_empty()
  tab.reload()
  expect tab.texts(css(".advertising .caption"))[2]
    == "Pier Coffee US & Canada · Sep 1 – Sep 30, 2027"

  again = ask_for_september()
  expect again.texts(css(".clash-reason strong, .free-start")) == ["Pier Coffee", "October 1, 2027"]
}

test "a license needs a client, whose name is kept through a refusal" {
  tab = ask_for_september()
  tab.type("Client's name", "  ")
  tab.press("enter")
  expect tab.is_disabled("Record as granted") and tab.count(css(".license")) == 6
  tab.type("Client's name", "Pier Coffee")
  tab.press_in(css(".request .bar"), "left")
  tab.click("Quote from that day")
  expect tab.value("Client's name") == "Pier Coffee"
}

test "a client can be granted the same non-exclusive rights twice, if she asks for each" {
  tab = open_tab("/")
  for _ in 0..2 {
    quote_the_year(tab, client: "Pier Coffee")
    tab.click("Record as granted")
  }

  expect rows(tab).size == 8
  expect rows(tab).count(row => row.starts_with("Pier Coffee") and row.ends_with("$4,680")) == 2
}

test "a grant in one tab turns another tab's quote into a refusal" {
  (first, second) = (ask_for_september(), ask_for_september())
  grant_to(first, "Pier Coffee")
  expect second.texts(css(".clash-reason strong")) == ["Pier Coffee"]
  expect answers_shown(second).size == 5
}

test "a tab that hasn't heard of a grant still can't grant the same rights" {
  tab = ask_for_september()
  remove_license(tab, "Terra Magazine")
  unheard_by(tab, () => grant_to(ask_for_september(), "Pier Coffee"))
  after = tab.stored(:unsent, "ledger")

  grant_to(tab, "Harbor Tea")
  expect tab.is_visible("Another tab has just granted rights that clash with these.")
  expect tab.texts(css(".clash-reason strong")) == ["Pier Coffee"]
  expect tab.stored(:unsent, "ledger") == after
  expect answers_shown(tab)
    == ["Advertising", "Billboards and transit", "US & Canada", "Sep 1 – Sep 30, 2027", "Exclusive"]
}

test "the next request doesn't inherit the last client's name" {
  tab = ask_for_september()
  grant_to(tab, "Pier Coffee")
  for control in ["Editorial", "Up to 10,000 copies", "Asia-Pacific", "Continue"] {
    tab.click(control)
  }

  for control in ["1 month", "Continue", "Non-exclusive"] { tab.click(control) }
  expect tab.value("Client's name") == ""
}
