import widgets/toasts
import ../rules/quote
import ../rules/rights { Rights }

pub view Terms(rights: Rights, total: Int) {
  <p class="prose terms">{quote.terms(rights, total).join(" ")}</p>
}

pub view CopyButton(label: Str, text: Str, ...button) {
  <button type="button" on.click={copy_text(text)} ...>{label}</button>
}

action copy_text(text: Text) {
  skip if running

  if await Clipboard.write(text) {
    toasts.show("Copied, and ready to paste.")
  } else {
    toasts.show("This browser wouldn't copy it.", kind: :error)
  }
}
