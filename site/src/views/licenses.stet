// The table of granted licenses, where she can reread one's terms, or amend, renew or remove it.
import fields
import extra/data_table
import widgets/dialog
import ../rules/ledger { Ledger, License }
import ../rules/quote
import ../rules/wording
import ../state/book
import ../state/form
import ./renewal
import ./terms { CopyButton, Terms }
import ./undo { offer_undo }
import ./warnings { say_nothing_changed, storage_reason }

const rows_without_footer = 10

// A license as the table sorts it.
data Row {
  id: Text,
  client: Text,
  use: Text,
  territory: Text,
  first: Int,
  last: Int,
  exclusivity: Text,
  fee: Int,
}

pub Row is fields.Fields

fn row_for(license: License) -> Row {
  rights = license.rights
  Row {
    id: license.id,
    client: license.client,
    use: rights.use().label,
    territory: wording.territory_label(rights.territory),
    first: rights.period.first,
    last: rights.period.last,
    exclusivity: wording.exclusivity_label(rights.is_exclusive),
    fee: license.fee,
  }
}

pub view Licenses(ledger: Ledger) {
  var opened: Text? = none
  live opened_license = ledger.licenses.first_where(it => it.id == @opened)

  // Otherwise its dialog would open again if another tab put the license back.
  task forget_a_removed_license {
    run while @opened is not none and @opened_license is none

    @opened = none
  }

  live columns = [
    data_table.column("client", "Client"),
    data_table.column("use", "Use"),
    data_table.column("territory", "Territory"),
    data_table.column("first", "From"),
    data_table.column("last", "Through"),
    data_table.column("exclusivity", "Exclusivity"),
    data_table.column("fee", "Fee", numeric: true),
  ]
  live table =
    data_table.table(ledger.licenses.map(row_for), row => row.id, @columns, default_sort: "first")

  <section id="licenses" tabindex="-1" aria-label="Your licenses">
    <header class="section-head">
      <h2 class="kicker">"Your licenses"</h2>
      <p class="hint wide-only">"Open one to read its terms, or to amend, renew or remove it."</p>
    </header>
    <data_table.Table
      table={@table}
      label="Licenses"
      empty="None yet. A quote that you record as granted is listed here."
    >
      view cell(row, field) {
        match field {
          "client" => <button class="plain client" on.click={@opened = row.id}>{row.client}</button>
          "first" => "{wording.short_date(row.first)}"
          "last" => "{wording.short_date(row.last)}"
          "fee" => "{wording.dollars(row.fee)}"
          else => "{@table.cell_text(row, field)}"
        }
      }
    </data_table.Table>
    if ledger.licenses.size > rows_without_footer { <data_table.Footer table={@table}/> }
    if @opened_license is some(license) {
      <LicenseDialog license={license} on.close={@opened = none}/>
    }
  </section>
}

view LicenseDialog(license: License, on.close) {
  <dialog.Dialog
    class="license-dialog"
    aria-label="License to {license.client}"
    on.close={on.close()}
  >
    <div class="stack">
      <h2 class="dialog-title">"License to {license.client}"</h2>
      <Terms rights={license.rights} total={license.fee}/>
      <div class="row dialog-actions">
        <button class="primary" on.click={on.close()}>"Close"</button>
        <CopyButton
          label="Copy the terms"
          text={quote.terms(license.rights, license.fee).join("\n")}
        />
        <button
          on.click={
            form.amend(license)
            on.close()
          }
        >
          "Amend"
        </button>
        <button
          on.click={
            renewal.renew(license)
            on.close()
          }
        >
          "Renew"
        </button>
        <button
          class="ghost end"
          on.click={
            remove(license.id)
            on.close()
          }
        >
          "Remove"
        </button>
      </div>
    </div>
  </dialog.Dialog>
}

action remove(id: Text) {
  overlap if running

  removed = book.remove(id) catch failure {
    say_nothing_changed(storage_reason(failure))
    return
  }

  if removed is some(license) {
    await offer_undo("Removed {license.client}.", :removal(license))
  }
}
