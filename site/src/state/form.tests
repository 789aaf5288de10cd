import test_tabs { css }
import ../views/steps { ask_for_billboards }

with test_tabs

test "the client's name outlasts a reload, as her answers do" {
  tab = ask_for_billboards("2027-09-01", "2027-09-30", exclusivity: "Exclusive")
  tab.type("Client's name", "Pier Coffee")
  tab.reload()
  expect tab.value("Client's name") == "Pier Coffee"
}

test "a reload changes nothing that the page shows of a finished request" {
  tab = ask_for_billboards("2027-09-01", "2027-09-30", exclusivity: "Exclusive")
  tab.type("Client's name", each("Pier Coffee", " Café “Zoë” "))
  last_step = each("right", "left", "Start over")
  if last_step == "Start over" {
    tab.click(last_step)
  } else {
    tab.press_in(css(".request .bar"), last_step)
  }

  before = tab.screen()
  tab.reload()
  expect tab.screen() == before
}
