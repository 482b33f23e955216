// Gathers the evidence about links from the disk. It reads as few files in full as it can, since a
// collection may have thousands of huge scans that are all the same size.
import io
import ./collection { Collection, Opened }
import ./ledger { Finding, Ledger, Link }
import ./matching { Evidence, Witness }
import ./names
import ./owners { Owners, has_anothers_contents, is_anothers_file }
import ./sighting { Digest, Sighting }
import ./survey { Listed, Survey }

// A blank form may have thousands of copies, and more than this would be no help to choose from.
const max_copies = 20

// It remembers what it has read, so make a new one for each look at the collection.
pub type Examiner {
  collection: Collection,
  pub readonly owners: Owners,
  pub readonly failures: List<io.Error> = [],  // Those that the searches have gone on without.
  read_by_inode: Map<Int, List<Sighting>> = Map(),
  offered_inodes: Set<Int> = Set(),
  samples_by_size: Map<Int, Samples> = Map(),
}

// The files of one size, by their samples, and then by their whole contents once they've been read.
type Samples { unread: Map<Digest, List<Text>> = Map(), read: Map<Digest, List<Sighting>> = Map() }

// Whether a finding is about the reference's link in `ledger`, and takes nothing from another.
pub spec fn is_fair(finding: Finding, ledger: Ledger) -> Bool {
  known = finding.examined.file
  ledger.links.get(finding.reference) == finding.examined
    and if finding.verdict is :follow(file, _) and finding.examined.status is not :in_doubt(_, _) {
      not is_anothers_file(file, known, ledger) and not has_anothers_contents(file, known, ledger)
    }
}

// Whether the link's file is just as it was recorded. This reads none of it.
pub fn is_in_place(link: Link, collection: Collection) -> Bool {
  claim if succeeds and result {
    link.status is :found
      and any Collection.open returned some(opened) {
        opened.path == link.file.path and opened.stamp == link.file.stamp
      }
  }

  link.status is :found and collection.open(link.file.path) is some(file) and file.is_as(link.file)
}

pub fn Examiner.new(collection: Collection, ledger: Ledger) -> Examiner {
  claim identical(result.owners.ledger, ledger)

  var examiner = Examiner { collection, owners: Owners.of(ledger) }
  for _, link in ledger.links {
    if link.status is :retired { continue }
    for file in link.files() { examiner.remember(file) }
    for offer in link.offers() { examiner.offered_inodes.add(offer.stamp.identity.inode) }
  }

  examiner
}

// Has a file read in full again, even if its size and time are as they were.
pub fn Examiner.forget(edit self, file: Sighting) {
  _ = @read_by_inode.swap_remove(file.stamp.identity.inode)
}

// Returns a finding if it takes no search: the file is at its path, or where the watcher saw it go.
pub fn Examiner.glance(edit self, reference: Str, link: Link, witness: Witness) -> Finding? {
  claim identical(@owners, old @owners)
  claim if succeeds and result is some(finding) and @owners.ledger.links.get(reference) == link {
    is_fair(finding, @owners.ledger)
  }

  file = try @sight(witness.path() else link.file.path)
  finding = @finding(reference, link, [file], witness)
  :follow(_, basis) = finding.verdict else return none
  is_unmoved = basis is :same_file and file.path == link.file.path
  if is_unmoved or basis is :watched | :watched_save { finding } else { none }
}

pub fn sought_for(link: Link) -> List<Sighting> { [link.file] + link.offer_places() }

// `survey` has to have sought the files that `sought_for` gives.
pub fn Examiner.search(
  edit self,
  reference: Str,
  link: Link,
  witness: Witness,
  survey: Survey,
) -> Finding {
  claim identical(@owners, old @owners)
  claim if succeeds and @owners.ledger.links.get(reference) == link {
    is_fair(result, @owners.ledger)
  }

  known = link.file
  var files = @in_place_of(known, survey)
  files.append(@at_paths(witness.last_seen_at()))
  files.append(@with_inode_of(known, survey))
  files.append(@offers_as_they_are(link, survey))
  files.append(@in_places_of_offers(link, files, survey))
  originals = files.filter(file => file.is_same_file(known))
  files.append(
    if originals.is_empty() { @copies_of(known, survey) } else { @documents_of(originals) }
  )
  @finding(reference, link, files, witness)
}

fn Examiner.finding(
  self,
  reference: Str,
  link: Link,
  files: [Sighting],
  witness: Witness,
) -> Finding {
  // Matching is given the link's own record and each path once, and its verdict is passed on.
  claim before matching.decide(known, open, evidence, tops) {
    known == link.file
      and tops == @collection.names()
      and (open is none) == (link.status is not :in_doubt(_, _))
      and evidence.witness == witness
      and matching.have_own_paths(evidence.leads)
      and every lead in evidence.leads { files.has(lead.file) }
      and every file in files {
        any lead in evidence.leads { lead.file.path == file.path }
      }
  }

  // No reference is sent into a backup folder or the trash.
  claim if result.verdict is :follow(file, _) {
    matching.is_no_further_aside(file, link.file, @collection.names())
  }

  claim last matching.decide returned verdict and result.verdict == verdict
  claim if @owners.ledger.links.get(reference) == link { is_fair(result, @owners.ledger) }

  var offers = files.sorted_by(file => file.path[..])
  offers.dedup_by(file => file.path[..])

  // These steps spare the prover a long search.
  prove every j in 0..offers.size {
    every i in 0..j { offers[i].path != offers[j].path }
  }

  prove every file in files {
    any kept in offers { kept.path == file.path }
  }

  leads = offers.map(file => @owners.lead(file, link.file))
  verdict =
    matching.decide(link.file, link.doubt(), Evidence { leads, witness }, @collection.names())
  Finding { reference, examined: link, verdict, offers }
}

fn Examiner.in_place_of(edit self, known: Sighting, survey: Survey) -> List<Sighting> {
  var files = List<Sighting>()
  for folder in [copy names.folder_of(known.path)] + survey.folders_with_inode(known.folder.inode) {
    file = @sight("{folder}/{names.name_of(known.path)}") else continue
    if file.may_have_place_of(known) { files.push(file) }
  }

  files
}

fn Examiner.at_paths(edit self, paths: [Text]) -> List<Sighting> {
  var files = List<Sighting>()
  for path in paths {
    if @sight(path) is some(file) { files.push(file) }
  }

  files
}

// Leaves out the files whose birth time shows that they've only inherited the number.
fn Examiner.with_inode_of(edit self, known: Sighting, survey: Survey) -> List<Sighting> {
  var files = List<Sighting>()
  for path in survey.files_with_inode(known.stamp.identity.inode) {
    opened = @collection.open(path) else continue
    if opened.stamp.identity.may_be(known.stamp.identity) { files.push(@read(opened)) }
  }

  files
}

// An offer that can't be read stays on offer while its inode is at its path.
fn Examiner.offers_as_they_are(edit self, link: Link, survey: Survey) -> List<Sighting> {
  var files = List<Sighting>()
  for offer in link.offers() {
    files.append(@with_inode_of(offer, survey) catch e {
      @pass_over(e)
      if not survey.files_with_inode(offer.stamp.identity.inode).has(offer.path) { continue }
      [offer]
    })
  }

  files
}

// Whatever takes an offer's place is offered too, once it can be read. A place isn't looked at
// again if one of the `found` files has it.
fn Examiner.in_places_of_offers(
  edit self,
  link: Link,
  found: [Sighting],
  survey: Survey,
) -> List<Sighting> {
  var files = List<Sighting>()
  for offer in link.offer_places() {
    if has_file_at(found, offer) or has_file_at(files, offer) { continue }
    files.append(@in_place_of(offer, survey) catch e {
      @pass_over(e)
      continue
    })
  }

  files
}

fn has_file_at(files: [Sighting], place: Sighting) -> Bool {
  files.any(file => file.folder == place.folder and file.path == place.path)
}

// A file that's only being written to is worth waiting for.
fn Examiner.pass_over(edit self, failure: io.Error) {
  if failure.reason is :changed | :busy { fail failure }
  @failures.push(failure)
}

// If an original is named like a backup, the document that it's named after may be its new version.
fn Examiner.documents_of(edit self, originals: [Sighting]) -> List<Sighting> {
  @at_paths(originals.filter_map(original => copy names.document_of(original.path)))
}

// Leaves out any file that can't be read.
fn Examiner.copies_of(edit self, known: Sighting, survey: Survey) -> List<Sighting> {
  size = known.stamp.size
  if size == 0 { return [] }  // Being empty is nothing to have in common.
  var samples = @samples_by_size.swap_remove(size) else @sample(survey.files_of_size(size))
  for path in (samples.unread.swap_remove(known.fingerprint.sample) else []) {
    sighted = @sight(path) catch _ { continue }
    if sighted is some(file) {
      samples.read.get_or_insert(file.fingerprint.whole, []).push(file)
    }
  }

  copies = copy (samples.read.get(known.fingerprint.whole)?.first_items(max_copies) else [])
  @samples_by_size[size] = samples
  copies
}

fn Examiner.sample(self, files: [Listed]) -> Samples {
  var samples = Samples {}
  for file in files {
    sampled = @collection.open(file.path)?.sample() catch _ { continue }
    if sampled is some(digest) { samples.unread.get_or_insert(digest, []).push(file.path) }
  }

  samples
}

fn Examiner.sight(edit self, path: Str) -> Sighting? { @read(try @collection.open(path)) }

// Doesn't read a file again just because it has moved, unless it's on offer. Then any change
// counts, since `pick` would refuse it for as long as `review` described it wrongly.
fn Examiner.read(edit self, opened: Opened) -> Sighting {
  if @read_by_inode.get(opened.stamp.identity.inode) is some(earlier) {
    if earlier.first_where(file => opened.is_as(file)) is some(file) { return file }
    is_offered = @offered_inodes.has(opened.stamp.identity.inode)
    for file in earlier {
      if opened.stamp.is_unchanged_since(file.stamp)
          and (not is_offered or opened.stamp.changed == file.stamp.changed)
          and opened.sample() == file.fingerprint.sample {
        return opened.with_fingerprint(file.fingerprint)
      }
    }
  }

  file = opened.read()
  @remember(file)
  file
}

// Thousands of references may have the same offer.
fn Examiner.remember(edit self, file: Sighting) {
  edit earlier = @read_by_inode.get_or_insert(file.stamp.identity.inode, [])
  is_repeat = earlier.last() is some(last) and Sighting { ..file, seen: last.seen } == last
  if not is_repeat { earlier.push(file) }
}
