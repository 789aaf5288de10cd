// Her ledger, which is saved in the browser and shared by its tabs.
import storage
import ../rules/ledger { License }
import ../rules/samples { sample_ledger }
import ./today

live saved = storage.slot("ledger", sample_ledger(today.date), shows_notice: false)

pub live ledger = @saved.value
pub live is_unreadable = @saved.is_unreadable
pub live has_save_failed = @saved.has_failed

// The samples are dated from today, so they'd move every month if they weren't saved at once.
task keep_the_samples {
  if @saved.found is none and not @saved.is_unreadable { @saved.set(@ledger) }
}

// The clash is checked against what's saved now, since another tab may have granted something.
pub fn grant(license: License) -> Bool {
  @saved.change(it => it.grant(license)) catch _ {
    @saved.read_again()
    return false
  }

  true
}

pub fn remove(id: Text) -> Bool { @saved.change(it => it.remove(id)) }
