// Her ledger, which is saved in the browser and shared by its tabs.
import json
import page
import storage
import ../rules/ledger { Ledger, License }
import ../rules/renewal { add_renewal, renews }
import ../rules/samples { sample_ledger }
import ./today

// Any change can fail in these ways, as well as for reasons of its own. A change that fails leaves
// her licenses as they were.
pub type StorageFailure = unreadable | unsaved

// Why a license that was removed can't be put back.
pub type NotPutBack = taken | listed_on_other_terms

const ledger_key = "ledger"

// Her list is in :unsent, which outlasts a crash, from her first change on. A slot whose save has
// failed keeps the change, and stops following other tabs. So one slot only writes, and all that's
// shown or checked comes from another, which only reads.
live saved = storage.slot(ledger_key, Ledger(), area: :unsent)
live writer = storage.slot(ledger_key, Ledger(), area: :unsent, shows_notice: false)

// Until then it's in :local, and is the samples or what an earlier version of the page saved.
live initial = storage.slot(ledger_key, sample_ledger(today.date))
live is_initial = @saved.found is none and not @saved.is_unreadable

// This is none while her licenses can't be read, so that no other list is ever taken for hers.
pub live ledger: Ledger? = if @is_initial {
  if @initial.is_unreadable { none } else { @initial.value }
} else {
  if @saved.is_unreadable { none } else { @saved.value }
}

pub var has_save_failed = false

// How many changes this tab has saved, counting one that left the list the same.
pub var saves = 0

// The samples are dated from today, so they'd move every month if they weren't saved at once. They
// stay out of :unsent, where what a crash took may be about to come back.
task keep_the_samples {
  if read_now() is not none and @is_initial and @initial.found is none { save_samples() }
}

fn save_samples() {
  @has_save_failed = not Storage.set(:local, ledger_key, json.encode(@initial.value))
}

fn read_now() -> Ledger? {
  @saved.read_again()
  @initial.read_again()
  @ledger
}

// A change starts from what's saved now, since another tab may have just made one too.
fn latest() -> Ledger { read_now() else fail StorageFailure.unreadable }

// Every change goes through here, and app.stet claims that the list was readable first. It counts
// as made only if it can be read back.
fn save(next: Ledger) {
  @writer.set(next)
  @saved.read_again()
  @has_save_failed = @saved.found != next
  if @has_save_failed { fail StorageFailure.unsaved }
  @saves += 1

  // An earlier version can't read this, so it warns her instead of trusting a stale list.
  _ = Storage.set(:local, ledger_key, "moved")
}

// Records a new license.
pub fn grant(license: License) {
  claim if succeeds {
    any save(list) returned _ { list.licenses.has(license) }
  }

  var next = latest()
  next.grant(license)
  save(next)
}

// Gives the license as it was saved, or none if it has gone already.
pub fn remove(id: Text) -> License? {
  claim if succeeds and result is not none { save returned _ }

  var next = latest()
  license = try next.find(id)
  _ = next.remove(id)
  save(next)
  license
}

// Undoes a removal. The license may be back already, or its rights may have gone to someone else.
pub fn put_back(license: License) {
  claim if succeeds {
    any save(list) returned _ { list.licenses.has(license) }
  }

  var next = latest()
  if next.change_to(license) == :changed { fail NotPutBack.listed_on_other_terms }
  next.grant_once(license) catch _ { fail NotPutBack.taken }
  save(next)
}

// Saves an amendment, or undoes one.
pub fn replace(current: License, replacement: License) {
  claim if succeeds {
    any read_now returned some(held) {
      any save(list) returned _ { list.is_replacement(held, current, replacement) }
    }
  }

  var next = latest()
  if next.replace(current, replacement) is some(conflict) { fail conflict }
  save(next)
}

// Gives the renewal, which copies the license as it's saved now.
pub fn renew(id: Text, new_id: Text) -> License {
  claim if succeeds {
    any read_now returned some(held) {
      held.find(id) is some(license)
        and renews(result, license)
        and any save(list) returned _ { list.licenses == held.licenses + [result] }
    }
  }

  var next = latest()
  added = add_renewal(edit next, id, new_id)
  save(next)
  added
}

// Undoes a renewal.
pub fn withdraw(license: License) {
  claim if succeeds {
    any read_now returned some(held) {
      any save(list) returned _ { list.is_withdrawal(held, license) }
    }
  }

  var next = latest()
  if next.withdraw(license) is some(conflict) { fail conflict }
  save(next)
}

// Gives up on licenses that can't be read, and returns false if that can't be saved. Another tab
// may have begun a new list while she was being asked, and that one is left alone.
pub fn start_new_list() -> Bool {
  if read_now() is not none { return true }

  // The slot wouldn't save an empty list if the last one that it could read was empty too.
  area: page.StorageArea = if @is_initial { :local } else { :unsent }
  is_saved = Storage.set(area, free_backup_key(area), Storage.get(area, ledger_key))
    and Storage.set(area, ledger_key, json.encode(Ledger()))
  @has_save_failed = not is_saved
  if is_saved { @saves += 1 }
  is_saved
}

fn free_backup_key(area: page.StorageArea) -> Text {
  var name = "{ledger_key}.unread", number = 1
  while Storage.get(area, name) is not none {
    number += 1
    name = "{ledger_key}.unread.{number}"
  }

  name
}
