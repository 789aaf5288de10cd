// The licenses that have been granted.
import json { Json }
import ./period { Day }
import ./rights { Region, Rights, Use }

// The fee is in whole dollars, as it was agreed.
pub data License { key id: Text, client: Text, rights: Rights, fee: Int }

pub data Taken { clashes: List<License> }

// What stands in the way of amending or withdrawing a license. It has been removed or changed since
// it was read, or another license clashes with the terms that would replace it.
pub type Conflict = missing | changed | taken

// No two licenses clash. Other files can't write the list, so only the functions here have to keep
// that true.
pub type Ledger { pub readonly licenses: List<License> }
  // allow(slow-guard): one photograph has dozens of licenses, and only its owner writes them.
  claim every later in 0..@licenses.size {
    every earlier in 0..later {
      not @licenses[later].rights.clashes_with(@licenses[earlier].rights)
    }
  }

pub Ledger is Json

pub fn Ledger.new() -> Ledger { Ledger { licenses: [] } }

// Every license that stands in the request's way, and no other.
pub fn Ledger.clashes(self, request: Rights) -> List<License> {
  claim every license in @licenses {
    if request.clashes_with(license.rights) { result.has(license) }
  }

  claim every license in result {
    @licenses.has(license) and request.clashes_with(license.rights)
  }

  @licenses.filter(license => request.clashes_with(license.rights))
}

pub fn Ledger.grant(edit self, license: License) {
  claim fails == any held in old @licenses { license.rights.clashes_with(held.rights) }
  claim if fails { identical(self, old self) } else { @licenses == old @licenses + [license] }

  clashes = @clashes(license.rights)
  if not clashes.is_empty() { fail Taken { clashes } }
  @licenses.push(license)
}

// Undo may find that its license is back already.
pub fn Ledger.grant_once(edit self, license: License) {
  spec held = old @licenses
  claim fails
    == (not held.has(license) and any other in held { license.rights.clashes_with(other.rights) })
  claim if fails or held.has(license) {
    identical(self, old self)
  } else {
    @licenses == held + [license]
  }

  if not @licenses.has(license) { @grant(license) }
}

// Returns false if no license has this id.
pub fn Ledger.remove(edit self, id: Str) -> Bool {
  claim result == any license in old @licenses { license.id == id }
  claim if not result { identical(self, old self) }

  // One license with that id goes, and the rest keep their order.
  spec held = old @licenses
  claim if result {
    any i in 0..held.size { held[i].id == id and @licenses == held[..i] + held[i + 1..] }
  }

  claim every license in old @licenses { license.id == id or @licenses.has(license) }

  position = @licenses.find_where(license => license.id == id) else return false
  _ = @licenses.remove(position)
  true
}

pub fn Ledger.position_of(self, id: Str) -> Int? {
  claim (result is none) == every license in @licenses { license.id != id }
  claim if result is some(at) {
    0 <= at < @licenses.size
      and @licenses[at].id == id
      and every earlier in 0..at { @licenses[earlier].id != id }
  }

  @licenses.find_where(license => license.id == id)
}

pub fn Ledger.find(self, id: Str) -> License? { @licenses[try @position_of(id)] }

// What has become of a license, or none if it stands as it did.
pub fn Ledger.change_to(self, license: License) -> Conflict? {
  held = @find(license.id) else return :missing
  if held == license { none } else { :changed }
}

// Whether this is the earlier list with just that license taken out.
pub spec fn Ledger.is_withdrawal(self, earlier: Ledger, license: License) -> Bool {
  held = earlier.licenses
  any at in 0..held.size {
    held[at] == license and @licenses == held[..at] + held[at + 1..]
  }
}

// Takes a license back out, unless it has gone or changed. Returns none if it did.
pub fn Ledger.withdraw(edit self, license: License) -> Conflict? {
  spec held = old @licenses
  claim result == match old @position_of(license.id) {
    none => some(Conflict.missing)
    some(at) if held[at] != license => some(Conflict.changed)
    else => none
  }

  claim if result is none { @is_withdrawal(old self, license) } else { identical(self, old self) }
  claim every other in held { other.id == license.id or @licenses.has(other) }

  conflict = @change_to(license)
  if conflict is none { _ = @remove(license.id) }
  conflict
}

// The licenses that a request is checked against, which are all but one that it amends.
pub fn Ledger.apart_from(self, original_id: Str?) -> Ledger {
  claim if original_id is some(id) and @position_of(id) is some(at) {
    result.licenses == @licenses[..at] + @licenses[at + 1..]
  } else {
    result == self
  }

  var others = self
  if original_id is some(id) { _ = others.remove(id) }
  others
}

// Whether this is the earlier list with just one license replaced, in its place.
pub spec fn Ledger.is_replacement(
  self,
  earlier: Ledger,
  current: License,
  replacement: License,
) -> Bool {
  held = earlier.licenses
  @licenses.size == held.size and any at in 0..held.size {
    held[at] == current
      and @licenses[at] == replacement
      and every i in 0..held.size { i == at or @licenses[i] == held[i] }
  }
}

// This saves an amendment, or the other way round, undoes one. Returns none if it did.
pub fn Ledger.replace(edit self, current: License, replacement: License) -> Conflict? {
  spec held = old @licenses
  claim result == match old @position_of(current.id) {
    none => some(Conflict.missing)
    some(at) if held[at] != current => some(Conflict.changed)
    some(at)
      if any i, other in held { i != at and replacement.rights.clashes_with(other.rights) } =>
        some(Conflict.taken)
    else => none
  }

  claim if result is none {
    @is_replacement(old self, current, replacement)
  } else {
    identical(self, old self)
  }

  claim every license in held { license.id == current.id or @licenses.has(license) }

  position = @position_of(current.id) else return :missing
  if @licenses[position] != current { return :changed }
  if not @apart_from(current.id).clashes(replacement.rights).is_empty() { return :taken }
  @licenses[position] = replacement
  none
}

// This is the harm that must never happen. A client who paid for an exclusive never finds that
// someone else may publish the picture in the same way, in the same place, on the same day.
pub proof fn exclusives_are_kept(ledger: Ledger, use: Use, region: Region, day: Day) {
  claim every i, holder in ledger.licenses {
    every j, rival in ledger.licenses {
      if i != j and holder.rights.is_exclusive and holder.rights.allows(use, region, day) {
        not rival.rights.allows(use, region, day)
      }
    }
  }
}
