// The granted licenses, in a lane for each use.
import ../rules/ledger { Ledger, License }
import ../rules/rights { Use }
import ../rules/wording { date_range, exclusivity_label, territory_label }
import ../state/form
import ../state/today
import ./commentary
import ./marks { Annotation, Band, Bar, Caption }
import ./scale { Scale }

pub view Lane(ledger: Ledger, scale: Scale, use: Use, being_amended: License?) {
  live licenses = ledger.licenses
    .filter(it => it.rights.use() == use and it.rights.period.overlaps(scale.shown))
    .sorted_by(it => it.rights.period.first)

  <div class="lane {use.name}">
    <header>
      <h3 class="kicker">{use.label}</h3>
      if @licenses.is_empty() {
        <p>"Nothing is granted for these dates."</p>
      } else if form.answers.use is some(asked) and asked != use {
        <p>"Another use, so none of these can clash."</p>
      }
    </header>
    <ul>
      for license in @licenses {
        <LicenseRow scale={scale} license={license} is_being_amended={being_amended == license}/>
      }
    </ul>
  </div>
}

view LicenseRow(scale: Scale, license: License, is_being_amended: Bool) {
  held = license.rights

  standing = commentary.standing(form.answers, held, is_being_amended: is_being_amended)

  <li
    class="license"
    class.ruled-out={standing.is_ruled_out()}
    class.clashing={standing is :clashes(_)}
  >
    <Caption scale={scale} period={held.period}>
      <strong>{license.client}</strong>
      <span class="hint">" {territory_label(held.territory)} · "</span>
      <span class="hint unbroken">{date_range(held.period)}</span>
    </Caption>
    <div class="track">
      <Bar
        scale={scale}
        period={held.period}
        is_exclusive={held.is_exclusive}
        role="img"
        aria-label={exclusivity_label(held.is_exclusive)}
      />
      if standing is :clashes(days) { <Band class="clash" scale={scale} period={days}/> }
    </div>
    if standing.note(form.answers, held, today.date.day_number()) is some(note) {
      <Annotation scale={scale} note={note}/>
    }
  </li>
}
