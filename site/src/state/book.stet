// Her ledger, which is saved in the browser and shared by its tabs.
import json
import storage
import ../rules/ledger { Ledger, License }
import ../rules/samples { sample_ledger }
import ./today

pub type Grant = granted | taken | unreadable | unsaved
pub type Removal = removed | missing | unreadable | unsaved

const ledger_key = "ledger"

// A slot whose save has failed keeps the change, and stops following other tabs. So one slot only
// writes, and all that's shown or checked comes from another, which only reads.
live saved = storage.slot(ledger_key, sample_ledger(today.date))
live writer = storage.slot(ledger_key, Ledger(), shows_notice: false)

// This is none while her licenses can't be read, so that no other list is ever taken for hers.
pub live ledger: Ledger? = if @saved.is_unreadable { none } else { @saved.value }
pub live has_save_failed = @writer.has_failed

// The samples are dated from today, so they'd move every month if they weren't saved at once.
task keep_the_samples {
  if is_readable_now() and @saved.found is none { _ = save(@saved.value) }
}

// The slot has a stand-in for licenses that can't be read, which a change would save in their
// place.
fn is_readable_now() -> Bool {
  @saved.read_again()
  not @saved.is_unreadable
}

// Every change goes through here, and app.stet claims that the check above comes first. It counts
// as made only if it can be read back.
fn save(take next: Ledger) -> Bool {
  @writer.set(next)
  @saved.read_again()
  @saved.found == next
}

// The clash is checked against what's saved now, since another tab may have granted something.
pub fn grant(license: License) -> Grant {
  if not is_readable_now() { return :unreadable }
  var next = @saved.value
  next.grant_once(license) catch _ { return :taken }
  if save(next) { :granted } else { :unsaved }
}

pub fn remove(id: Text) -> Removal {
  if not is_readable_now() { return :unreadable }
  var next = @saved.value
  if not next.remove(id) { return :missing }
  if save(next) { :removed } else { :unsaved }
}

// Gives up on licenses that can't be read, and returns false if that can't be saved. Another tab
// may have begun a new list while she was being asked, and that one is left alone.
pub fn start_new_list() -> Bool {
  if is_readable_now() { return true }

  // The slot wouldn't save an empty list if the last one that it could read was empty too.
  Storage.set(:local, free_backup_key(), Storage.get(:local, ledger_key))
    and Storage.set(:local, ledger_key, json.encode(Ledger()))
}

fn free_backup_key() -> Text {
  var name = "{ledger_key}.unread", number = 1
  while Storage.get(:local, name) is not none {
    number += 1
    name = "{ledger_key}.unread.{number}"
  }

  name
}
