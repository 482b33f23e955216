// Notices when references that had different contents come to have the same, as they do if one's
// file is edited and then copied over another's. There's no telling which was the mistake.
import ./ledger { Finding, Ledger }
import ./sighting { Digest, Identity, Sighting }

// Whether links that are followed to the same new contents had the same before, or had one inode.
pub spec fn stay_distinct(findings: [Finding]) -> Bool {
  every one in findings {
    every other in findings {
      (known, others) = (one.examined.file, other.examined.file)
      if new_contents(one) is some(contents) and new_contents(other) == contents {
        known.fingerprint.whole == others.fingerprint.whole
          or known.stamp.identity == others.stamp.identity
      }
    }
  }
}

spec fn new_contents(finding: Finding) -> Digest? {
  :follow(file, _) = finding.verdict else return none
  is_new = file.fingerprint.whole != finding.examined.file.fingerprint.whole
  if is_new and file.stamp.size > 0 { file.fingerprint.whole } else { none }
}

// For each of the new contents, the record of the first reference that's seen to have them, and
// how the others' records differ from it.
type Origins {
  first: Map<Digest, Sighting> = Map(),
  had_other_contents: Set<Digest> = Set(),
  had_other_files: Set<Digest> = Set(),
}

spec fn is_noted(origins: Origins, contents: Digest, known: Sighting) -> Bool {
  origins.first.get(contents) is some(first)
    and (first.fingerprint.whole == known.fingerprint.whole
      or origins.had_other_contents.has(contents))
    and (first.stamp.identity == known.stamp.identity or origins.had_other_files.has(contents))
}

spec fn keeps_notes(before: Origins, after: Origins) -> Bool {
  every contents: Digest {
    (not before.first.has(contents) or after.first.get(contents) == before.first.get(contents))
      and (not before.had_other_contents.has(contents) or after.had_other_contents.has(contents))
      and (not before.had_other_files.has(contents) or after.had_other_files.has(contents))
  }
}

// Takes out the findings that mustn't be followed without a question, and returns their references.
pub fn withdraw_disputed(edit findings: List<Finding>, ledger: Ledger) -> List<Text> {
  claim stay_distinct(findings)
  claim every finding in findings { (old findings).has(finding) }

  disputed = disputed_contents(findings, ledger)
  withdrawn = findings.filter(finding => is_edit_to(disputed, finding))
  findings.retain(finding => not is_edit_to(disputed, finding))
  withdrawn.map(finding => copy finding.reference)
}

fn is_edit_to(contents: Set<Digest>, finding: Finding) -> Bool {
  claim result == (new_contents(finding) is some(digest) and contents.has(digest))

  finding.edited_file() is some(file) and contents.has(file.fingerprint.whole)
}

fn disputed_contents(findings: [Finding], ledger: Ledger) -> Set<Digest> {
  claim every one in findings {
    every other in findings {
      (known, others) = (one.examined.file, other.examined.file)
      if new_contents(one) is some(contents) and new_contents(other) == contents {
        known.fingerprint.whole == others.fingerprint.whole
          or known.stamp.identity == others.stamp.identity
          or result.has(contents)
      }
    }
  }

  var origins = Origins {}, edited = Set<Identity>()
  for at, finding in findings {
    invariant every done in findings[..at] {
      if new_contents(done) is some(contents) {
        not edited.is_empty() and is_noted(origins, contents, done.examined.file)
      }
    }

    file = finding.edited_file() else continue
    origins.note(file, finding.examined.file)
    edited.add(file.stamp.identity)
  }

  if edited.is_empty() { return Set() }
  spec of_edits = origins

  // A reference that's in doubt has the contents of what may be its file.
  for finding in findings {
    if finding.verdict is :ask(_) {
      origins.note_offers(finding.offers, finding.examined.file, edited)
    }
  }

  for _, link in ledger.links {
    invariant keeps_notes(of_edits, origins)

    origins.note_offers(link.offers(), link.file, edited)
  }

  origins.had_other_contents.intersection(origins.had_other_files)
}

fn Origins.note(edit self, file: Sighting, known: Sighting) {
  claim keeps_notes(old self, self) and is_noted(self, file.fingerprint.whole, known)

  contents = file.fingerprint.whole
  first = @first.get_or_insert(contents, known)
  if first.fingerprint.whole != known.fingerprint.whole { @had_other_contents.add(contents) }
  if first.stamp.identity != known.stamp.identity { @had_other_files.add(contents) }
}

// An offer that's one of the `edited` files is no second file with its contents.
fn Origins.note_offers(edit self, offers: [Sighting], known: Sighting, edited: Set<Identity>) {
  claim keeps_notes(old self, self)

  for offer in offers {
    if offer.may_be_version_of(known) and not edited.has(offer.stamp.identity) {
      @note(offer, known)
    }
  }
}
