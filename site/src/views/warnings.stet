// What she's told when her licenses can't be read or saved.
import widgets/toasts
import ../state/book

pub view StorageWarning() {
  if book.is_unreadable {
    <p class="alert danger" role="alert">
      "Your saved licenses couldn't be read. These are the samples, so don't rely on a quote."
    </p>
  } else if book.has_save_failed {
    <p class="alert danger" role="alert">
      "This browser couldn't save your licenses, so your changes may be lost when you leave, and "
      "a quote here may miss a license that another tab records."
    </p>
  }
}

pub fn say_nothing_changed() {
  toasts.show("Nothing was changed, since your saved licenses couldn't be read.", kind: :error)
}
