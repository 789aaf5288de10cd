import test_tabs { BoundingBox, BrowserTab, css, open_tab, wait }
import ./steps {
  amend, choose_exclusivity, entered, open_license, quote_the_year, remove_license, renew_license,
  rows,
}

with test_tabs

// Clicks wherever the pointer is.
fn click_again(tab: BrowserTab) {
  tab.pointer_down()
  tab.pointer_up()
}

test "a double-click saves an amendment, and doesn't record the quote that was set aside" {
  set_time_limit(120s)
  tab = open_tab("/")
  tab.set_frame_rate(20)
  tab.resize(1920, 1080)
  quote_the_year(tab, exclusivity: "Exclusive", client: "Pier Coffee")
  request = entered(tab)
  amend(tab, "Tidewater Bank")
  choose_exclusivity(tab, "Exclusive")
  tab.scroll_by(css("#outcome"), 0.0, 5000.0)
  save = tab.bounding_box("Save the amendment")
  tab.click("Save the amendment")
  wait(each(80ms, 300ms))
  expect tab.bounding_box("Record as granted").overlaps(save)
  click_again(tab)
  expect rows(tab).size == 6 and entered(tab) == request and tab.is_focused(css("#outcome"))
  expect rows(tab).any(row => row.starts_with("Tidewater") and row.ends_with(" Exclusive $5,184"))

  wait(2s)
  click_again(tab)
  expect rows(tab).size == 7
  expect rows(tab).any(row => row.starts_with("Pier Coffee") and row.ends_with(" Exclusive $9,360"))
}

// Every way to change her licenses, with the button that does it, and one that may then come under
// the pointer. That's a button that would make another change, wherever the page has one.
table Change     | button: Str          | next: Str {
  record         | "Record as granted"  | "Advertising"
  amendment      | "Save the amendment" | "Record as granted"
  same_terms     | "Save the amendment" | "Record as granted"
  renewal        | "Renew"              | "Save the amendment"
  removal        | "Remove"             | "Save the amendment"
  undo_amendment | "Undo"               | "Save the amendment"
  undo_renewal   | "Undo"               | "Save the amendment"
  undo_removal   | "Undo"               | "Save the amendment"
  try_again      | "Try again"          | "Save the amendment"
  new_list       | "Give them up"       | "Record as granted"
}

fn prepare(tab: BrowserTab, change: Change) {
  quote_the_year(tab, client: "Pier Coffee")
  if change == :undo_amendment {
    amend(tab, "Terra Magazine")
    tab.type("Agreed fee", "900")
    tab.click("Save the amendment")
  }

  if change is not (:record | :new_list) { amend(tab, "Tidewater Bank") }
  match change {
    :record | :same_terms | :undo_amendment => {}
    :amendment => choose_exclusivity(tab, "Exclusive")
    :renewal | :removal => open_license(tab, "Terra Magazine")
    :undo_renewal => renew_license(tab, "Terra Magazine")
    :undo_removal => remove_license(tab, "Terra Magazine")
    :try_again => {
      remove_license(tab, "Terra Magazine")
      wait(1s)
      tab.set_storage_full(true)
      tab.click("Undo")
      tab.set_storage_full(false)
    }
    :new_list => {
      tab.store(:unsent, "ledger", "damaged")
      tab.click("Start a new list")
    }
  }

  wait(1s)
}

// Presses a point of the window, and fails unless that button is there.
fn press(tab: BrowserTab, button: Str, x: F64, y: F64, is_touch: Bool) {
  box = tab.bounding_box(button)
  expect box.overlaps(BoundingBox { x, y, width: 1.0, height: 1.0 })
  if is_touch {
    tab.finger_down(button, x - box.x, y - box.y)
    tab.finger_up()
  } else {
    tab.point_at(button, x - box.x, y - box.y)
    click_again(tab)
  }
}

fn scroll_to_height(tab: BrowserTab, button: Str, y: F64) {
  box = tab.bounding_box(button)
  tab.scroll_by(css("html"), 0.0, box.y + box.height / 2.0 - y)
}

test "once a press has changed her licenses, its second half does nothing, wherever it lands" {
  set_time_limit(120s)
  (change, is_touch) = (each(Change.all), each(false, true))
  tab = open_tab("/")
  tab.set_frame_rate(10)
  tab.resize(420, 600)  // At this width, all of these buttons line up.
  prepare(tab, change)
  if change is :record | :amendment | :same_terms { scroll_to_height(tab, change.button, 200.0) }
  button = tab.bounding_box(change.button)
  (x, y) = (button.x + button.width - 20.0, button.y + button.height / 2.0)
  before = tab.screen()
  press(tab, change.button, x, y, is_touch)
  (screen, saved) = (tab.screen(), tab.stored(:unsent, "ledger"))
  expect screen != before

  wait(300ms)
  scroll_to_height(tab, change.next, y)
  press(tab, change.next, x + 2.0, y, is_touch)
  expect tab.screen() == screen and tab.stored(:unsent, "ledger") == saved

  wait(2s)
  press(tab, change.next, x, y, is_touch)
  expect tab.screen() != screen
}
