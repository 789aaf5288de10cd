import test_tabs { BrowserTab, TabStorageArea, css, open_blank_tab, open_tab, role, wait }
import ../views/steps {
  amend, answer_up_to_dates, answers_shown, ask_for_billboards, grant_to, remove_license,
  renew_license,
}

with test_tabs

const nothing_changed = "Nothing was changed, since your saved licenses couldn't be read."

// Where her list is before her first change, and after it.
const areas: List<TabStorageArea> = [:local, :unsent]

fn ask_over_damage() -> BrowserTab {
  open_tab("/").store(:unsent, "ledger", "damaged")
  ask_for_billboards("2027-09-01", "2027-09-30")
}

fn expect_damage_left_alone(tab: BrowserTab, message: Str = nothing_changed) {
  expect tab.is_visible(message)
  expect tab.stored(:unsent, "ledger") == "damaged"
  expect tab.has_text(css(".alert"), "couldn't be read")
  tab.reload()
  expect tab.has_text(css(".alert"), "couldn't be read")
}

test "rights that she has sold aren't quoted again while her licenses can't be read" {
  grant_to(ask_for_billboards("2027-09-01", "2027-09-30", exclusivity: "Exclusive"), "Pier Coffee")
  tab = ask_over_damage()
  expect tab.texts(css("#verdict")) == ["Can't be checked"]
  expect tab.count(css("#outcome button")) == 0
}

test "licenses that can't be read are left alone, and she's warned" {
  tab = open_blank_tab()
  tab.store(:local, "ledger", "damaged")
  tab.visit("/")
  expect tab.has_text(role(:alert), "couldn't be read")
  expect tab.stored(:local, "ledger") == "damaged"
}

test "no damage leaves a verdict, a chart or a list, whenever it comes, and her answers stay" {
  tab = ask_for_billboards(each("2027-08-01", "2027-09-01"), "2027-09-30")
  tab.store(each(areas), "ledger", each("", "null", `{}`, `{"licenses":[{"id":"a"}]}`))
  if each(false, true) { tab.reload() }
  expect tab.texts(css("#verdict, .total, .headline, .bar, .client")) == ["Can't be checked"]
  expect answers_shown(tab).size == 5
}

test "a license isn't recorded over ones that can't be read, and her answers are kept" {
  tab = ask_for_billboards("2027-09-01", "2027-09-30")
  sound = tab.stored(:unsent, "ledger")
  tab.store(:unsent, "ledger", "damaged", is_heard: false)
  grant_to(tab, "Pier Coffee")
  expect tab.stored(:unsent, "ledger") == "damaged"
  tab.store(:unsent, "ledger", sound)
  expect answers_shown(tab).size == 5 and tab.value("Client's name") == "Pier Coffee"
}

test "removing a sample doesn't save the others over licenses that can't be read" {
  tab = open_tab("/")
  tab.store(:unsent, "ledger", "damaged", is_heard: false)
  remove_license(tab, "Halden Outdoor")
  expect_damage_left_alone(tab)
}

test "Undo doesn't save over licenses that can no longer be read" {
  tab = ask_for_billboards("2027-09-01", "2027-09-30")
  grant_to(tab, "Pier Coffee")
  remove_license(tab, "Pier Coffee")
  tab.store(:unsent, "ledger", "damaged")
  tab.click("Undo")
  message = "Pier Coffee can't be put back, since your saved licenses couldn't be read."
  expect_damage_left_alone(tab, message: message)
}

test "a tab that hasn't heard of the damage doesn't save over it either" {
  tab = ask_for_billboards("2027-09-01", "2027-09-30")
  tab.store(:unsent, "ledger", "damaged", is_heard: false)
  grant_to(tab, "Pier Coffee")
  expect_damage_left_alone(tab)
}

test "once her licenses can be read again, they count and she can add to them" {
  grant_to(ask_for_billboards("2027-09-01", "2027-09-30", exclusivity: "Exclusive"), "Pier Coffee")
  sound = open_tab("/").stored(:unsent, "ledger")
  tab = ask_over_damage()

  tab.store(:unsent, "ledger", sound)
  expect tab.count(css(".alert")) == 0 and tab.texts(css(".clash-reason strong")) == ["Pier Coffee"]
  tab.click("Quote from that day")
  grant_to(tab, "Harbor Tea")
  expect tab.count(css(".client")) == 8
}

test "she can give up licenses that can't be read, for an empty list, but only by saying so" {
  tab = ask_over_damage()
  for control in ["Start a new list", "Cancel"] { tab.click(control) }
  expect tab.stored(:unsent, "ledger") == "damaged"

  for control in ["Start a new list", "Give them up"] { tab.click(control) }
  grant_to(tab, "Pier Coffee")
  tab.reload()
  expect tab.texts(css(".client")) == ["Pier Coffee"] and tab.count(css(".alert")) == 0
  expect tab.stored(:unsent, "ledger.unread") == "damaged"
}

test "a new list can be started even if the last one that could be read was empty" {
  tab = open_tab("/")
  for text in [`{"licenses":[]}`, "damaged"] { tab.store(:unsent, "ledger", text) }
  for control in ["Start a new list", "Give them up"] { tab.click(control) }
  expect tab.count(css(".alert")) == 0
}

test "each yes starts an empty list and keeps the old text, or else says that it couldn't" {
  tab = open_tab("/")
  (area, is_reloaded, is_full_at_first) = (each(areas), each(false, true), each(false, true))
  for damage in ["first", "second", "third"] {
    tab.store(area, "ledger", damage)
    if is_reloaded { tab.reload() }
    if is_full_at_first {
      tab.set_storage_full(true)
      for control in ["Start a new list", "Give them up"] { tab.click(control) }
      expect tab.has_text(css("body"), "Nothing was changed, since this browser couldn't save")
      expect tab.stored(area, "ledger") == damage
      tab.set_storage_full(false)
    }

    for control in ["Start a new list", "Give them up"] { tab.click(control) }
    expect tab.texts(css(".alert, .headline")) == ["Every right is still yours to grant"]
  }

  copies = tab.stored_keys(area).filter(key => key.starts_with("ledger.unread"))
  expect copies.filter_map(key => tab.stored(area, key)) == ["first", "second", "third"]
}

test "a new list doesn't replace one that another tab began while she was being asked" {
  (slow, quick) = (ask_over_damage(), ask_over_damage())
  slow.click("Start a new list")
  for control in ["Start a new list", "Give them up"] { quick.click(control) }
  grant_to(quick, "Pier Coffee")
  slow.click("Give them up")
  slow.reload()
  expect slow.texts(css(".client")) == ["Pier Coffee"]
}

test "a license that can't be saved isn't recorded, and she's warned and keeps her answers" {
  tab = ask_for_billboards("2027-09-01", "2027-09-30", exclusivity: "Exclusive")
  tab.set_storage_full(true)
  grant_to(tab, "Pier Coffee")
  expect tab.has_text(css(".alert"), "couldn't save your licenses")
  expect tab.count(css(".license")) == 6
  expect answers_shown(tab).size == 5 and tab.value("Client's name") == "Pier Coffee"

  tab.set_storage_full(false)
  tab.click("Record as granted")
  tab.reload()
  expect tab.count(css(".license")) == 7
}

fn tab_whose_save_failed() -> BrowserTab {
  tab = ask_for_billboards("2027-09-01", "2027-09-30")
  tab.set_storage_full(true)
  grant_to(tab, "Pier Coffee")
  tab.set_storage_full(false)
  tab
}

test "a license that couldn't be saved doesn't turn up later, or with the next change" {
  tab = tab_whose_save_failed()
  wait(10m)
  remove_license(tab, "Halden Outdoor")
  expect tab.count(css(".alert")) == 0
  tab.reload()
  expect not tab.texts(css(".client")).has("Pier Coffee") and tab.count(css(".client")) == 5
}

test "a tab whose save failed doesn't save over damage" {
  tab = tab_whose_save_failed()
  tab.store(:unsent, "ledger", "damaged", is_heard: false)
  remove_license(tab, "Halden Outdoor")
  expect_damage_left_alone(tab)
}

test "a tab whose save failed doesn't erase another tab's license" {
  tab = tab_whose_save_failed()
  grant_to(ask_for_billboards("2027-10-01", "2027-10-31"), "Harbor Tea")
  remove_license(tab, "Halden Outdoor")
  tab.reload()
  expect tab.texts(css(".client")).has("Harbor Tea") and tab.count(css(".client")) == 6
}

test "rights aren't sold twice because a save failed" {
  tab = ask_for_billboards("2027-09-01", "2027-09-30")
  tab.set_storage_full(true)
  remove_license(tab, "Terra Magazine")
  tab.set_storage_full(false)
  grant_to(ask_for_billboards("2027-09-01", "2027-09-30", exclusivity: "Exclusive"), "Pier Coffee")
  expect tab.texts(css("#verdict, .clash-reason strong"))
    == ["Refused for these dates", "Pier Coffee"]
}

type Change = record | remove | undo | renew

fn make(tab: BrowserTab, change: Change) {
  match change {
    :record => grant_to(tab, "Pier Coffee")
    :remove => remove_license(tab, "Terra Magazine")
    :undo => tab.click("Undo")
    :renew => renew_license(tab, "Terra Magazine")
  }
}

fn clients(tab: BrowserTab) -> List<Text> { tab.texts(css(".client")).sorted() }

test "every tab lists just what's saved, whichever change fails and whoever saves next" {
  change = each(Change.all)
  tab = ask_for_billboards("2027-09-01", "2027-09-30")
  other = ask_for_billboards("2027-10-01", "2027-10-31")
  if change == :undo { remove_license(tab, "Terra Magazine") }
  var listed = clients(tab)

  tab.set_storage_full(true)
  make(tab, change)
  expect (clients(tab), clients(other)) == (listed, listed)
  expect tab.has_text(css("[data-kind=error]"), "this browser couldn't save")

  tab.set_storage_full(false)
  turns = [(tab, "Pier Coffee"), (other, "Harbor Tea")]
  first = each(0, 1)
  for turn in [turns[first], turns[1 - first]] {
    (saver, client) = turn
    grant_to(saver, client)
    listed.push(client)
    expect (clients(tab), clients(other)) == (listed.sorted(), listed.sorted())
  }

  expect tab.count(css(".alert")) == 0
  tab.reload()
  expect clients(tab) == listed.sorted()
}

test "the samples keep their dates as the months go by" {
  open_tab("/").close()
  wait(24h * 45)
  tab = open_tab("/")
  expect tab.texts(css(".advertising .caption"))[0]
    == "Halden Outdoor US & Canada · Jan 1 – Aug 31, 2027"
  expect tab.texts(css(".advertising .note")) == ["Exclusive now, with 139 days to run"]
}

test "a tab that couldn't save the samples still quotes, and sees what other tabs record" {
  tab = open_blank_tab()
  tab.set_storage_full(true)
  tab.visit("/")
  answer_up_to_dates(tab, "Billboards and transit", "Latin America")
  for control in ["1 month", "Continue", "Exclusive"] { tab.click(control) }
  expect tab.is_visible("Clear to license") and tab.has_text(css(".alert"), "couldn't save")
  tab.set_storage_full(false)
  grant_to(ask_for_billboards("2027-09-01", "2027-09-30"), "Pier Coffee")
  expect clients(tab).has("Pier Coffee")
}

// A browser that's killed forgets its last minute of writes to :local.
fn crash_after(tab: BrowserTab, steps: fn()) {
  on_disk = tab.stored(:local, "ledger")
  steps()
  tab.store(:local, "ledger", on_disk, is_heard: false)
  tab.reload()
}

test "a license that's just been recorded outlasts a crash" {
  tab = ask_for_billboards("2027-09-01", "2027-09-30")
  crash_after(tab, () => grant_to(tab, "Pier Coffee"))
  expect clients(tab).has("Pier Coffee")
}

test "every kind of change outlasts a crash" {
  tab = ask_for_billboards("2027-09-01", "2027-09-30")
  if each(false, true) { remove_license(open_tab("/"), "Aster Airlines") }
  change = each(Change.all)
  if change == :undo { remove_license(tab, "Terra Magazine") }
  count = clients(tab).size
  crash_after(tab, () => make(tab, change))
  expect clients(tab).size == count + (if change == :remove { -1 } else { 1 })
}

test "an amendment outlasts a crash" {
  tab = open_tab("/")
  amend(tab, "Terra Magazine")
  tab.type("Client's name", "Terra Media")
  crash_after(tab, () => tab.click("Save the amendment"))
  expect clients(tab).has("Terra Media") and clients(tab).size == 6
}

test "what an earlier version saved still counts, and stays put until a change is saved" {
  earlier = `{"licenses":[{"id":"a","client":"Pier Coffee","rights":{"usage":{"advertising":`
    + `"outdoor"},"territory":["north_america"],"period":{"first":21062,"last":21091},`
    + `"is_exclusive":true},"fee":5200}]}`
  open_blank_tab().store(:local, "ledger", earlier)
  tab = ask_for_billboards("2027-09-01", "2027-09-30")
  expect tab.texts(css(".clash-reason strong, .free-start")) == ["Pier Coffee", "October 1, 2027"]

  tab.click("Quote from that day")
  tab.set_storage_full(true)
  grant_to(tab, "Harbor Tea")
  expect tab.stored(:local, "ledger") == earlier

  tab.set_storage_full(false)
  tab.click("Record as granted")
  tab.reload()
  expect clients(tab) == ["Harbor Tea", "Pier Coffee"] and tab.stored(:local, "ledger") == "moved"
}
