// Recording a quote that the client has accepted, so that later requests are checked against it.
import page
import unicode
import widgets/toasts
import ../rules/ledger { License }
import ../rules/rights { Rights }
import ../state/book
import ../state/form
import ./warnings { say_unreadable, say_unsaved }

pub view GrantForm(request: Rights, total: Int) {
  live client = unicode.trim(form.client)

  <form
    on.submit={record(License { id: page.uuid(), client: @client, rights: request, fee: total })}
  >
    <h3 class="kicker">"If they accept"</h3>
    <input
      aria-label="Client's name"
      placeholder="Client's name"
      value={form.client}
      on.input={form.set_client(value)}
    />
    <button class="primary" disabled={@client.is_empty()}>"Record as granted"</button>
  </form>
}

fn record(license: License) {
  match book.grant(license) {
    :granted => {
      toasts.show("Added {license.client} to your licenses.")
      form.finish()
    }
    :taken =>
      toasts.show("Another tab has just granted rights that clash with these.", kind: :error)
    :unreadable => say_unreadable()
    :unsaved => say_unsaved()
  }
}
