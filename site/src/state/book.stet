// Her ledger, which is saved in the browser and shared by its tabs.
import json
import page
import storage
import ../rules/ledger { Conflict, Ledger, License }
import ../rules/renewal { NotRenewed, add_renewal, renews }
import ../rules/samples { sample_ledger }
import ./today

pub type Grant = granted | taken | amended | unreadable | unsaved
pub type Removal = removed(License) | missing | unreadable | unsaved
pub type Replacement = replaced | refused(Conflict) | unreadable | unsaved
pub type Renewal = renewed(License) | refused(NotRenewed) | unreadable | unsaved
pub type Withdrawal = withdrawn | refused(Conflict) | unreadable | unsaved

const ledger_key = "ledger"

// Her list is in :unsent, which outlasts a crash, from her first change on. A slot whose save has
// failed keeps the change, and stops following other tabs. So one slot only writes, and all that's
// shown or checked comes from another, which only reads.
live saved = storage.slot(ledger_key, Ledger(), area: :unsent)
live writer = storage.slot(ledger_key, Ledger(), area: :unsent, shows_notice: false)

// Until then it's in :local, and is the samples or what an earlier version of the page saved.
live original = storage.slot(ledger_key, sample_ledger(today.date))
live is_original = @saved.found is none and not @saved.is_unreadable

// This is none while her licenses can't be read, so that no other list is ever taken for hers.
pub live ledger: Ledger? = if @is_original {
  if @original.is_unreadable { none } else { @original.value }
} else {
  if @saved.is_unreadable { none } else { @saved.value }
}

pub var has_save_failed = false

// How many changes this tab has saved, counting one that left the list the same.
pub var saves = 0

// The samples are dated from today, so they'd move every month if they weren't saved at once. They
// stay out of :unsent, where what a crash took may be about to come back.
task keep_the_samples {
  if read_now() is not none and @is_original and @original.found is none { save_samples() }
}

fn save_samples() {
  @has_save_failed = not Storage.set(:local, ledger_key, json.encode(@original.value))
}

fn read_now() -> Ledger? {
  @saved.read_again()
  @original.read_again()
  @ledger
}

// Every change goes through here, and app.stet claims that the list was readable first. It counts
// as made only if it can be read back.
fn save(next: Ledger) -> Bool {
  @writer.set(next)
  @saved.read_again()
  @has_save_failed = @saved.found != next
  if @has_save_failed { return false }
  @saves += 1

  // An earlier version can't read this, so it warns her instead of trusting a stale list.
  _ = Storage.set(:local, ledger_key, "moved")
  true
}

// The clash is checked against what's saved now, since another tab may have granted something.
pub fn grant(license: License) -> Grant {
  claim if result == :granted {
    any save(list) returned true { list.licenses.has(license) }
  }

  var next = read_now() else return :unreadable
  if next.change_to(license) == :changed { return :amended }
  next.grant_once(license) catch _ { return :taken }
  if save(next) { :granted } else { :unsaved }
}

// Gives the license as it was saved, since another tab may have just amended it.
pub fn remove(id: Text) -> Removal {
  claim if result is :removed(_) { save returned true }

  var next = read_now() else return :unreadable
  license = next.find(id) else return :missing
  _ = next.remove(id)
  if save(next) { :removed(license) } else { :unsaved }
}

// Saves an amendment, or undoes one.
pub fn replace(original: License, amended: License) -> Replacement {
  claim if result == :replaced {
    any read_now returned some(held) {
      any save(list) returned true { list.is_replacement(held, original, amended) }
    }
  }

  var next = read_now() else return :unreadable
  if next.replace(original, amended) is some(conflict) { return :refused(conflict) }
  if save(next) { :replaced } else { :unsaved }
}

// Renews the license as it's saved now, since another tab may have just amended it.
pub fn renew(id: Text, new_id: Text) -> Renewal {
  claim if result is :renewed(added) {
    any read_now returned some(held) {
      held.find(id) is some(license)
        and renews(added, license)
        and any save(list) returned true { list.licenses == held.licenses + [added] }
    }
  }

  var next = read_now() else return :unreadable
  added = add_renewal(edit next, id, new_id) catch reason { return :refused(reason) }
  if save(next) { :renewed(added) } else { :unsaved }
}

// Undoes a renewal.
pub fn withdraw(license: License) -> Withdrawal {
  claim if result == :withdrawn {
    any read_now returned some(held) {
      any save(list) returned true { list.is_withdrawal(held, license) }
    }
  }

  var next = read_now() else return :unreadable
  if next.withdraw(license) is some(conflict) { return :refused(conflict) }
  if save(next) { :withdrawn } else { :unsaved }
}

// Gives up on licenses that can't be read, and returns false if that can't be saved. Another tab
// may have begun a new list while she was being asked, and that one is left alone.
pub fn start_new_list() -> Bool {
  if read_now() is not none { return true }

  // The slot wouldn't save an empty list if the last one that it could read was empty too.
  area: page.StorageArea = if @is_original { :local } else { :unsent }
  is_saved = Storage.set(area, free_backup_key(area), Storage.get(area, ledger_key))
    and Storage.set(area, ledger_key, json.encode(Ledger()))
  @has_save_failed = not is_saved
  if is_saved { @saves += 1 }
  is_saved
}

fn free_backup_key(area: page.StorageArea) -> Text {
  var name = "{ledger_key}.unread", number = 1
  while Storage.get(area, name) is not none {
    number += 1
    name = "{ledger_key}.unread.{number}"
  }

  name
}
