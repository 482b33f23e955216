// Which files, and which contents, the references in a ledger have. A retired one has neither.
import ./ledger { Ledger }
import ./matching { Lead }
import ./sighting { Digest, Sighting, Identity }

pub type Owners {
  pub readonly ledger: ProofOnly<Ledger>,
  by_inode: Map<Int, List<Sighting>>,
  by_contents: Map<Digest, List<Identity>>,
}
  // Each index has every linked file, and no other.
  claim every file: Sighting {
    is_listed(@by_inode, file)
      == any _, link in @ledger.links { link.status is not :retired and link.file == file }
  }
  claim every digest: Digest {
    every identity: Identity {
      has_twin(@by_contents, digest, identity) == any _, link in @ledger.links {
        link.status is not :retired
          and link.file.fingerprint.whole == digest
          and link.file.stamp.identity == identity
      }
    }
  }

spec fn is_listed(index: Map<Int, List<Sighting>>, file: Sighting) -> Bool {
  index.get(file.stamp.identity.inode) is some(files) and files.has(file)
}

spec fn has_twin(index: Map<Digest, List<Identity>>, digest: Digest, identity: Identity) -> Bool {
  index.get(digest) is some(twins) and twins.has(identity)
}

// Whether `file` is some reference's, and isn't the `known` one.
pub spec fn is_anothers_file(file: Sighting, known: Sighting, ledger: Ledger) -> Bool {
  not file.is_same_file(known)
    and any _, link in ledger.links { link.status is not :retired and file.is_same_file(link.file) }
}

// Whether `file` has the contents of a different file that's some reference's, and not `known`'s.
pub spec fn has_anothers_contents(file: Sighting, known: Sighting, ledger: Ledger) -> Bool {
  file.stamp.size > 0 and not file.has_contents_of(known) and any _, link in ledger.links {
    link.status is not :retired
      and link.file.fingerprint.whole == file.fingerprint.whole
      and link.file.stamp.identity != file.stamp.identity
  }
}

pub fn Owners.of(ledger: Ledger) -> Owners {
  claim identical(result.ledger, ledger)

  var by_inode = Map<Int, List<Sighting>>(), by_contents = Map<Digest, List<Identity>>()
  for _, link in ledger.links {
    invariant every digest: Digest {
      every identity: Identity {
        has_twin(by_contents, digest, identity) == any reference, done in ledger.links {
          not _rest.has(reference)
            and done.status is not :retired
            and done.file.fingerprint.whole == digest
            and done.file.stamp.identity == identity
        }
      }
    }

    if link.status is :retired { continue }
    identity = link.file.stamp.identity
    by_inode.get_or_insert(identity.inode, []).push(link.file)
    by_contents.get_or_insert(link.file.fingerprint.whole, []).push(identity)
  }

  Owners { ledger: proof_only(ledger), by_inode, by_contents }
}

// Says whose `file` is, for the reference whose own file is `known`.
pub fn Owners.lead(self, file: Sighting, known: Sighting) -> Lead {
  claim result.file == file
  claim result.is_anothers_file == is_anothers_file(file, known, @ledger)
  claim result.has_anothers_contents == has_anothers_contents(file, known, @ledger)

  Lead {
    file,
    is_anothers_file: @is_taken(file, known),
    has_anothers_contents: @has_linked_twin(file) and not file.has_contents_of(known),
  }
}

// Whether some reference has `file`, and it isn't the `known` one.
pub fn Owners.is_taken(self, file: Sighting, known: Sighting) -> Bool {
  claim result == is_anothers_file(file, known, @ledger)

  not file.is_same_file(known)
    and @by_inode.get(file.stamp.identity.inode) is some(linked)
    and linked.any(other => file.is_same_file(other))
}

// Whether a reference is tied to a different file with the same contents.
fn Owners.has_linked_twin(self, file: Sighting) -> Bool {
  file.stamp.size > 0
    and @by_contents.get(file.fingerprint.whole) is some(twins)
    and twins.any(twin => twin != file.stamp.identity)
}
