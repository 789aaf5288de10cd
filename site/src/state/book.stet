// Her ledger, which is saved in the browser and shared by its tabs.
import storage
import ../rules/samples { sample_ledger }
import ./today

live saved = storage.slot("ledger", sample_ledger(today.date))

pub live ledger = @saved.value

// The samples are dated from today, so they'd move every month if they weren't saved at once.
task keep_the_samples {
  if @saved.found is none and not @saved.is_unreadable { @saved.set(@ledger) }
}
