// The licenses that have been granted.
import json { Json }
import ./period { Day }
import ./rights { Region, Rights, Use }

// The fee is in whole dollars, as it was agreed.
pub data License { key id: Text, client: Text, rights: Rights, fee: Int }

pub data Taken { clashes: List<License> }

// No two licenses clash. Other files can't write the list, so only the functions here have to keep
// that true.
pub type Ledger { pub readonly licenses: List<License> }
  // allow(slow-guard): one photograph has dozens of licenses, and only its owner writes them.
  claim every later in 0..@licenses.size {
    every earlier in 0..later {
      not @licenses[later].rights.clashes_with(@licenses[earlier].rights)
    }
  }

pub Ledger is Json

pub fn Ledger.new() -> Ledger { Ledger { licenses: [] } }

// Every license that stands in the request's way, and no other.
pub fn Ledger.clashes(self, request: Rights) -> List<License> {
  claim every license in @licenses {
    if request.clashes_with(license.rights) { result.has(license) }
  }

  claim every license in result {
    @licenses.has(license) and request.clashes_with(license.rights)
  }

  @licenses.filter(license => request.clashes_with(license.rights))
}

pub fn Ledger.grant(edit self, license: License) {
  claim fails == any held in old @licenses { license.rights.clashes_with(held.rights) }
  claim if fails { identical(self, old self) } else { @licenses == old @licenses + [license] }

  clashes = @clashes(license.rights)
  if not clashes.is_empty() { fail Taken { clashes } }
  @licenses.push(license)
}

// Undo may find that its license is back already.
pub fn Ledger.grant_once(edit self, license: License) {
  spec held = old @licenses
  claim fails
    == (not held.has(license) and any other in held { license.rights.clashes_with(other.rights) })
  claim if fails or held.has(license) {
    identical(self, old self)
  } else {
    @licenses == held + [license]
  }

  if not @licenses.has(license) { @grant(license) }
}

// Returns false if no license has this id.
pub fn Ledger.remove(edit self, id: Str) -> Bool {
  claim result == any license in old @licenses { license.id == id }
  claim if not result { identical(self, old self) }

  // One license with that id goes, and the rest keep their order.
  spec held = old @licenses
  claim if result {
    any i in 0..held.size { held[i].id == id and @licenses == held[..i] + held[i + 1..] }
  }

  claim every license in old @licenses { license.id == id or @licenses.has(license) }

  position = @licenses.find_where(license => license.id == id) else return false
  _ = @licenses.remove(position)
  true
}

// This is the harm that must never happen. A client who paid for an exclusive never finds that
// someone else may publish the picture in the same way, in the same place, on the same day.
pub proof fn exclusives_are_kept(ledger: Ledger, use: Use, region: Region, day: Day) {
  claim every i, holder in ledger.licenses {
    every j, rival in ledger.licenses {
      if i != j and holder.rights.is_exclusive and holder.rights.allows(use, region, day) {
        not rival.rights.allows(use, region, day)
      }
    }
  }
}
