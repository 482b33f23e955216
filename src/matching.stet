// Decides which file a reference belongs to now. Nothing here touches the disk.
import bytes { Bytes }
import ./names
import ./sighting { Sighting }

pub const longest_save = 1m

// How long an editor may take from writing a draft's last byte to swapping it in.
pub const longest_swap = 2s

// A file that has something in common with a reference's: its place, inode or contents.
pub data Lead {
  file: Sighting,
  is_anothers_file: Bool = false,       // It's the file of another reference.
  has_anothers_contents: Bool = false,  // It has taken on the contents of another reference's.
}

// What the watcher saw happen to a reference's file since it was last recorded.
pub type Witness =
  | nothing
  | followed(Text)  // It has been moved or written to, and is now at this path.
  | saved(Text)  // An editor put a new version at this path.
  | swapped(Text)  // A file was put at this path, and only its times can say whether by a save.
  | name_taken  // Another file took its name, and not in the way that a save does.
  | displaced(List<Text>)  // The same, while it may have lived on. The two were last seen here.

pub data Evidence { leads: List<Lead>, witness: Witness = :nothing }

// Why a reference goes to a file.
pub type Basis =
  | same_file
  | watched
  | watched_save
  | backup_left
  | same_place_and_contents
  | only_copy  // No verdict gives this, but saved histories may have it.

pub table Basis.is_new_inode(self) -> Bool {
  :same_file or :watched => false
  :watched_save or :backup_left or :same_place_and_contents or :only_copy => true
}

// Why the registrar has to choose.
pub type Doubt =
  | replaced
  | name_reused
  | named_as_backup
  | several_names
  | copies
  | inode_alone
  | anothers
  | folder_set_aside

// Ledgers have it under its earlier name.
pub Doubt is Bytes { named_as_backup as "set_aside" }

pub type Verdict = follow(Sighting, Basis) | ask(Doubt) | missing

// `known` is the reference's file as it was last recorded, and `open` is the question that the
// registrar has yet to answer about it. `tops` are the listed folders.
pub fn decide(known: Sighting, open: Doubt?, evidence: Evidence, tops: [Text]) -> Verdict {
  spec leads = evidence.leads
  spec is_unwatched = evidence.witness is :nothing
  spec witness = evidence.witness

  // Only a file that was found is followed, and never another reference's or one named as a backup.
  claim if result is :follow(file, _) {
    any lead in leads { lead.file == file }
  }

  claim if result is :follow(file, _) and open is none {
    every lead in leads {
      if lead.file == file { is_free(lead) }
    }
  }

  claim if result is :follow(file, _) and file.path != known.path and names.is_scratch(file.path) {
    names.name_of(file.path) == names.name_of(known.path)
  }

  // Nor is one followed into a backup folder or the trash.
  claim if result is :follow(file, _) { is_no_further_aside(file, known, tops) }

  // A reference never goes to a copy in another place. If it goes to any file but the original,
  // that one is in the original's place, or the watcher saw it saved.
  claim if result is :follow(file, _) {
    may_be_original(file, known) or shares_place(file, known) or is_seen_saved(file, known, witness)
  }

  // Being in its place isn't enough for a different file. That takes a restore with no sign of the
  // document elsewhere, a save that the watcher saw, or one that left the original as its backup.
  claim if result is :follow(file, _) and not may_be_original(file, known) {
    (shares_contents(file, known)
        and witness is not :displaced(_)
        and every lead in leads { not may_be_original(lead.file, known) })
      or is_seen_saved(file, known, witness)
      or any lead in leads {
        may_be_original(lead.file, known) and is_left_by_save(lead.file, file, known)
      }
  }

  // Nor does a folder's inode number make another path its place. That takes the folder's birth
  // time, the original being found in that folder, or the watcher.
  claim if result is :follow(file, _)
      and file.path != known.path
      and not is_seen_saved(file, known, witness) {
    (file.folder == known.folder and known.folder.born is not none) or any lead in leads {
      may_be_original(lead.file, known)
        and names.folder_of(lead.file.path) == names.folder_of(file.path)
    }
  }

  // An inode number never carries a reference by itself. It takes the birth time, the contents, or
  // the file's own place with the original left beside it as a backup.
  claim if is_unwatched and result is :follow(file, _) {
    shares_birth(file, known)
      or (shares_contents(file, known) and not is_stranger(file, known))
      or (shares_place(file, known) and any lead in leads {
        (shares_birth(lead.file, known) or shares_contents(lead.file, known))
          and names.is_backup_beside(lead.file.path, file.path)
      })
  }

  // If all that's found is one or more copies in other places, the registrar is asked.
  claim if not leads.is_empty() and every lead in leads {
    is_stranger(lead.file, known) and not is_seen_saved(lead.file, known, witness)
  } {
    result is :ask(_)
  }

  // Nothing answers a question for her, other than the unchanged file coming back to its path.
  claim if open is some(doubt) {
    result == :ask(doubt)
      or (result is :follow(file, _)
        and file.path == known.path
        and shares_inode(file, known)
        and shares_contents(file, known))
  }

  // A save that was watched goes to the new document, whatever has become of the old one.
  claim every saved in leads {
    if open is none
        and is_free(saved)
        and have_own_paths(leads)
        and is_seen_saved(saved.file, known, witness)
        and not shares_inode(saved.file, known)
        and not names.is_scratch(saved.file.path) {
      result == on_finding(saved.file, :watched_save, known, tops)
    }
  }

  // A moved file is followed, edited or not, however many copies there are in other places.
  claim every moved in leads {
    if open is none
        and witness == :followed(moved.file.path)
        and is_free(moved)
        and have_own_paths(leads)
        and moved.file.stamp.identity == known.stamp.identity
        and not names.is_scratch(moved.file.path) {
      result == on_finding(moved.file, :watched, known, tops)
    }
  }

  // So is one that was moved unwatched, if it has a birth time or is unchanged.
  claim every moved in leads {
    if open is none
        and is_unwatched
        and is_free(moved)
        and have_own_paths(leads)
        and is_original(moved.file, known)
        and not names.is_scratch(moved.file.path)
        and every other in leads { other == moved or is_bystander(other.file, known) } {
      result == on_finding(moved.file, :same_file, known, tops)
    }
  }

  // A save that wasn't watched goes to the edited document, if it left the original as a backup.
  claim every backup in leads {
    every saved in leads {
      if open is none
          and is_unwatched
          and is_free(saved)
          and have_own_paths(leads)
          and is_original(backup.file, known)
          and is_left_by_save(backup.file, saved.file, known)
          and not shares_inode(saved.file, known)
          and every other in leads {
            other == backup or other == saved or is_stranger(other.file, known)
          } {
        result == on_finding(saved.file, :backup_left, known, tops)
      }
    }
  }

  // Whatever a backup is called, a reference doesn't leave a newer file in its place to go to it,
  // unless the watcher saw the document go.
  claim if result is :follow(file, _) and not shares_place(file, known) {
    witness == :followed(file.path) or is_seen_saved(file, known, witness) or every lead in leads {
      lead.file == file
        or not (may_share_place(lead.file, known) and made_at(lead.file) > known.seen)
    }
  }

  // Nor does it leave one that has been written since, unless that's another reference's file.
  claim if is_unwatched and result is :follow(file, _) and not shares_place(file, known) {
    every lead in leads {
      if may_share_place(lead.file, known) and lead.file.stamp.modified > known.seen {
        lead.file == file or lead.is_anothers_file
      }
    }
  }

  // A restore is followed, watched or not: the file is gone, and its contents are in its place.
  claim every restored in leads {
    if open is none
        and (path_saved_at(witness) else restored.file.path) == restored.file.path
        and witness is not :displaced(_)
        and is_free(restored)
        and have_own_paths(leads)
        and shares_contents(restored.file, known)
        and shares_place(restored.file, known)
        and (restored.file.path == known.path or known.folder.born is not none)
        and every other in leads { other == restored or is_bystander(other.file, known) } {
      if is_no_further_aside(restored.file, known, tops) {
        result is :follow(file, _) and file == restored.file
      } else {
        result == :ask(:folder_set_aside)
      }
    }
  }

  claim (result is :missing) == (open is none and leads.is_empty())

  if open is some(doubt) { return await_answer(known, doubt, evidence.leads) }
  verdict = match_by_witness(known, evidence) else match_by_search(known, evidence)
  :follow(file, _) = verdict else return verdict
  if is_anothers(file, evidence.leads) { return :ask(:anothers) }
  if enters_set_aside_folder(file, known, tops) { return :ask(:folder_set_aside) }
  verdict
}

// The claims' own terms. They read the recorded facts, and none of the tests that the code applies.
spec fn shares_inode(file: Sighting, known: Sighting) -> Bool {
  file.stamp.identity.inode == known.stamp.identity.inode
}

spec fn shares_birth(file: Sighting, known: Sighting) -> Bool {
  shares_inode(file, known)
    and known.stamp.identity.born is not none
    and file.stamp.identity.born == known.stamp.identity.born
}

// With no birth time, the inode has to be on the same disk.
spec fn may_be_original(file: Sighting, known: Sighting) -> Bool {
  shares_birth(file, known) or file.stamp.identity == known.stamp.identity
}

spec fn is_original(file: Sighting, known: Sighting) -> Bool {
  file.stamp.identity == known.stamp.identity
    and (shares_birth(file, known)
      or (shares_contents(file, known) and file.stamp.modified == known.stamp.modified))
}

spec fn made_at(file: Sighting) -> Moment { file.stamp.identity.born else file.stamp.modified }

// `saved` is new and in the file's place, and `backup` got a backup's name within a minute of that.
spec fn is_left_by_save(backup: Sighting, saved: Sighting, known: Sighting) -> Bool {
  shares_place(saved, known)
    and made_at(saved) > known.seen
    and backup.stamp.changed - 1m <= made_at(saved) <= backup.stamp.changed + 1m
    and names.is_scratch(backup.path)
    and names.name_of(backup.path) != names.name_of(known.path)
    and names.is_backup_beside(backup.path, saved.path)
}

// A swap counts only if the file is newer than the record, and was made or written as it was
// swapped.
spec fn is_seen_saved(file: Sighting, known: Sighting, witness: Witness) -> Bool {
  swapped = file.stamp.changed
  witness == :saved(file.path)
    or (witness == :swapped(file.path)
      and made_at(file) > known.seen
      and (swapped - 2s <= made_at(file) <= swapped + 2s
        or swapped - 2s <= file.stamp.modified <= swapped + 2s))
}

spec fn path_saved_at(witness: Witness) -> Text? {
  if witness is :saved(path) | :swapped(path) { path } else { none }
}

spec fn shares_contents(file: Sighting, known: Sighting) -> Bool {
  file.fingerprint.whole == known.fingerprint.whole and file.stamp.size == known.stamp.size
}

spec fn shares_place(file: Sighting, known: Sighting) -> Bool {
  file.path == known.path
    or (file.folder == known.folder and names.name_of(file.path) == names.name_of(known.path))
}

// A disk can get a new device number whenever it's mounted.
spec fn may_share_place(file: Sighting, known: Sighting) -> Bool {
  shares_place(file, known)
    or (file.folder.inode == known.folder.inode
      and known.folder.born is not none
      and file.folder.born == known.folder.born
      and names.name_of(file.path) == names.name_of(known.path))
}

spec fn is_stranger(file: Sighting, known: Sighting) -> Bool {
  not shares_inode(file, known) and not shares_place(file, known)
}

spec fn is_bystander(file: Sighting, known: Sighting) -> Bool {
  not shares_inode(file, known) and not may_share_place(file, known)
}

// Whether any backup folder or trash that `file` is in has the name of one that `known` was in.
pub spec fn is_no_further_aside(file: Sighting, known: Sighting, tops: [Text]) -> Bool {
  file.path == known.path or every name in names.folders_above(file.path, tops) {
    if names.is_set_aside_folder(name) { names.folders_above(known.path, tops).has(name) }
  }
}

// The verdict once `file` is known to be the document.
spec fn on_finding(file: Sighting, basis: Basis, known: Sighting, tops: [Text]) -> Verdict {
  if is_no_further_aside(file, known, tops) {
    :follow(file, basis)
  } else {
    :ask(:folder_set_aside)
  }
}

spec fn is_free(lead: Lead) -> Bool { not lead.is_anothers_file and not lead.has_anothers_contents }

spec fn is_only_in_place(lead: Lead, leads: [Lead], known: Sighting) -> Bool {
  have_own_paths(leads)
    and every other in leads { shares_place(other.file, known) == (other == lead) }
}

pub spec fn have_own_paths(leads: [Lead]) -> Bool {
  every i in 0..leads.size {
    every j in 0..i { leads[i].file.path != leads[j].file.path }
  }
}

// A question outlives its rivals, since the one that remains needn't be the right one. It's only
// withdrawn if the very file is back as it was.
fn await_answer(known: Sighting, doubt: Doubt, leads: [Lead]) -> Verdict {
  back = leads.first_where(lead => {
    lead.file.path == known.path
      and lead.file.is_same_file(known)
      and lead.file.has_contents_of(known)
  })

  if back is some(lead) { :follow(lead.file, :same_file) } else { :ask(doubt) }
}

fn is_anothers(file: Sighting, leads: [Lead]) -> Bool {
  leads.any(lead => {
    lead.file.path == file.path and (lead.is_anothers_file or lead.has_anothers_contents)
  })
}

fn enters_set_aside_folder(file: Sighting, known: Sighting, tops: [Text]) -> Bool {
  earlier = names.folders_above(known.path, tops)
  names.folders_above(file.path, tops)
    .any(name => names.is_set_aside_folder(name) and not earlier.has(name))
}

pub fn Witness.path(self) -> Str? {
  if self is :followed(path) | :saved(path) | :swapped(path) { path } else { none }
}

// Where the watcher last saw what may be the document, even if it doesn't vouch for that.
pub fn Witness.last_seen_at(self) -> List<Text> {
  match self {
    :followed(path) | :saved(path) | :swapped(path) => [path]
    :displaced(paths) => paths
    :nothing | :name_taken => []
  }
}

// Returns none unless the disk bears the watcher out.
fn match_by_witness(known: Sighting, evidence: Evidence) -> Verdict? {
  path = try evidence.witness.path()
  file = (try evidence.leads.first_where(lead => lead.file.path == path)).file
  if has_taken_scratch_name(file, known) { return none }
  match evidence.witness {
    :followed(_) if file.stamp.identity == known.stamp.identity => :follow(file, :watched)
    :saved(_) if not file.is_same_file(known) => :follow(file, :watched_save)
    :swapped(_) if is_fresh(file, known) => :follow(file, :watched_save)
    else => none
  }
}

// Whether a file was made or written just as it was renamed, which is when it last changed. A time
// in the future says nothing about that, and cameras give plenty.
fn is_fresh(file: Sighting, known: Sighting) -> Bool {
  file.is_newer_than(known)
    and (is_at_swap(file.stamp.made(), file) or is_at_swap(file.stamp.modified, file))
}

fn is_at_swap(time: Moment, file: Sighting) -> Bool {
  file.stamp.changed - longest_swap <= time <= file.stamp.changed + longest_swap
}

fn match_by_search(known: Sighting, evidence: Evidence) -> Verdict {
  originals = evidence.leads.filter(lead => lead.file.is_same_file(known))
  in_place = originals.first_where(lead => lead.file.path == known.path)
    else originals.first_where(lead => lead.file.has_place_of(known))
  if in_place is some(lead) { return :follow(lead.file, :same_file) }

  // If the watcher saw another file take the name, the original may well be a backup by now.
  has_lost_its_name = evidence.witness is :saved(_) | :swapped(_) | :name_taken | :displaced(_)
  match originals[..] {
    [] => match_by_contents(known, evidence.leads, evidence.witness)
    [_] if has_lost_its_name => :ask(:name_reused)
    [original] => match_moved(known, original.file, evidence.leads)
    else => :ask(:several_names)
  }
}

// The original has left its place. Either it was moved, or a save left it behind as a backup.
fn match_moved(known: Sighting, original: Sighting, leads: [Lead]) -> Verdict {
  claim every saved in leads {
    if is_only_in_place(saved, leads, known) and is_left_by_save(original, saved.file, known) {
      result == :follow(saved.file, :backup_left)
    }
  }

  if has_taken_scratch_name(original, known) {
    newcomers = leads.filter(lead => lead.file.has_place_of(known))
    [heir] = newcomers[..] else return :ask(:named_as_backup)
    if not is_saved_with(original, heir.file, known) { return :ask(:named_as_backup) }
    return :follow(heir.file, :backup_left)
  }

  // A file that was already complete somewhere else can't be what an editor saved.
  rivals = leads.filter(lead => lead.file != original and lead.file.may_have_place_of(known))
  are_all_old = rivals.all(lead => {
    lead.file.predates(known) or (lead.is_anothers_file and not lead.file.is_newer_than(known))
  })

  if are_all_old { :follow(original, :same_file) } else { :ask(:name_reused) }
}

// A save makes the new document at about the time that the old one becomes its backup.
fn is_saved_with(backup: Sighting, heir: Sighting, known: Sighting) -> Bool {
  renamed = backup.stamp.changed
  names.is_backup_beside(backup.path, heir.path)
    and heir.is_newer_than(known)
    and renamed - longest_save <= heir.stamp.made() <= renamed + longest_save
}

fn has_taken_scratch_name(file: Sighting, known: Sighting) -> Bool {
  names.is_scratch(file.path) and not file.has_name_of(known)
}

// The original is nowhere to be found. A copy in another place may have been made for any purpose,
// and a move to another disk looks just the same.
fn match_by_contents(known: Sighting, leads: [Lead], witness: Witness) -> Verdict {
  claim every restored in leads {
    if is_only_in_place(restored, leads, known)
        and witness is not :displaced(_)
        and shares_contents(restored.file, known)
        and (restored.file.path == known.path or known.folder.born is not none)
        and every other in leads { other == restored or is_bystander(other.file, known) } {
      result == :follow(restored.file, :same_place_and_contents)
    }
  }

  newcomers = leads.filter(lead => lead.file.has_place_of(known))

  // The document may have been saved under its other name, which would have freed its inode.
  if witness is :displaced(paths)
      and (not newcomers.is_empty() or leads.any(lead => paths.has(lead.file.path))) {
    return :ask(:name_reused)
  }

  if newcomers[..] is [newcomer] and newcomer.file.has_contents_of(known) {
    // The document's own folder may be the one that has another device number.
    has_rival = leads.any(lead => lead != newcomer and lead.file.may_have_place_of(known))
    if has_rival { return :ask(:replaced) }

    // With no birth time, a folder at another path may only have inherited the inode number.
    if newcomer.file.path != known.path and known.folder.born is none { return :ask(:copies) }

    // Nor can the original be told from a file that has inherited its inode, once it's been edited.
    may_be_elsewhere = leads.any(lead => {
      lead != newcomer and lead.file.stamp.identity.may_be(known.stamp.identity)
    })

    if may_be_elsewhere { return :ask(:inode_alone) }
    return :follow(newcomer.file, :same_place_and_contents)
  }

  if leads.any(lead => lead.file.may_have_place_of(known)) { return :ask(:replaced) }
  if leads.any(lead => lead.file.has_contents_of(known)) { return :ask(:copies) }
  if leads.is_empty() { :missing } else { :ask(:inode_alone) }
}
