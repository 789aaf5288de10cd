// Ways for the page tests to get in the way of a change to her licenses.
import test_tabs { BrowserTab, open_tab }
import ./steps { amend, ask_for_billboards, grant_to, remove_license }

// The first three are another tab's doing, and the others are the browser's.
pub table Obstacle | reason: Str {
  changed          | "the license has changed"
  removed          | "the license has been removed"
  clash            | "another license now clashes with those terms"
  damage           | "your saved licenses couldn't be read"
  full_storage     | "this browser couldn't save your licenses"
}

// Runs the test once for each obstacle. A test names those that don't apply, so that it tries any
// that's added later.
pub fn each_obstacle(except: List<Obstacle> = []) -> Obstacle {
  each(Obstacle.all.filter(it => not except.has(it)))
}

// Puts the obstacle in the way of a client's license. A clash sells billboards in the US & Canada
// for `clash_day`, which by default is the last that Halden Outdoor holds.
pub fn Obstacle.raise(
  self,
  tab: BrowserTab,
  client: Str,
  from: Str? = none,
  clash_day: Str = "2027-08-31",
) {
  match self {
    :changed => {
      other = open_tab("/")
      amend(other, client, from: from)
      other.type("Agreed fee", "1")
      other.click("Save the amendment")
    }
    :removed => remove_license(open_tab("/"), client, from: from)
    :clash => grant_to(ask_for_billboards(clash_day, clash_day), client)
    :damage => tab.store(:unsent, "ledger", "damaged")
    :full_storage => tab.set_storage_full(true)
  }
}

// Takes away any obstacle, given the list that was saved before it.
pub fn clear_obstacle(tab: BrowserTab, saved_before: Str?) {
  tab.set_storage_full(false)
  tab.store(:unsent, "ledger", saved_before)
}

// Takes steps that the tab doesn't hear of, as if it were frozen. A test's tabs hear each other's
// saves, so this tells it of the old list again, and then stores the new one in silence. She must
// have changed her list once already, since it isn't in :unsent until then.
pub fn unheard_by(tab: BrowserTab, take_steps: fn()) {
  before = tab.stored(:unsent, "ledger") else panic("her list hasn't been changed yet")
  take_steps()
  after = tab.stored(:unsent, "ledger")
  if after == before { return }
  tab.store(:unsent, "ledger", before)
  tab.store(:unsent, "ledger", after, is_heard: false)
}
