// Tells a document's deletion from its move to another disk, which makes a copy and then deletes
// it.
import ./activity { Activity }
import ./collection { Collection }
import ./names
import ./sighting { Digest, Sighting }
import ./survey { Listed, Survey }
import ./trails { UncheckedSave }

// The files that may have been put in the collection lately, by their sizes and contents.
pub type FreshCopies { by_contents: Map<(Int, Contents), List<Listed>> = Map() }

type Contents = digest(Digest) | unreadable | changing

// What became of a document that the watcher saw deleted.
pub type Fate =
  | deleted
  | copied_to(Text)
  | unknown    // It may be a file that can't be read.
  | unsettled  // It may be one that changed while it was read.

// Finds those that look like one of the `sought` files, which `survey` has to have sought too.
pub fn FreshCopies.since(
  time: MonotonicTime,
  sought: [Sighting],
  survey: Survey,
  collection: Collection,
  activity: Activity,
) -> FreshCopies {
  samples = Set.of(sought.map(file => file.fingerprint.sample))
  var copies = FreshCopies {}
  for size in Set.of(sought.map(file => file.stamp.size)) {
    for file in survey.files_of_size(size) {
      if not may_be_fresh(file, time, activity) { continue }
      contents: Contents = {
        opened = collection.open(file.path) else continue
        if not samples.has(opened.sample()) { continue }
        :digest(opened.read().fingerprint.whole)
      } catch e {
        if e.reason is :changed | :busy { :changing } else { :unreadable }
      }

      copies.by_contents.get_or_insert((size, contents), []).push(file)
    }
  }

  copies
}

// `known` is the document as it was recorded.
pub fn FreshCopies.fate_of(self, known: Sighting, save: UncheckedSave, activity: Activity) -> Fate {
  if @first_with(:digest(known.fingerprint.whole), known, save, activity) is some(path) {
    return :copied_to(path)
  }

  if @first_with(:unreadable, known, save, activity) is not none { return :unknown }
  if @first_with(:changing, known, save, activity) is none { :deleted } else { :unsettled }
}

fn FreshCopies.first_with(
  self,
  contents: Contents,
  known: Sighting,
  save: UncheckedSave,
  activity: Activity,
) -> Text? {
  files = try @by_contents.get((known.stamp.size, contents))
  files.first_where(file => may_be_its_move(file, known, save, activity))?.path
}

fn may_be_its_move(file: Listed, known: Sighting, save: UncheckedSave, activity: Activity) -> Bool {
  original = known.stamp.identity
  is_hard_link = file.device == original.device and file.inode == original.inode
  file.path != save.path and save.deletions.any(deletion => {
    if names.folder_of(file.path) == deletion.folder { return false }

    // The deletion itself has set a hard link's change time.
    if is_hard_link {
      return not activity.is_quiet_since(file.path, deletion.copied_since())
    }

    may_be_fresh(file, deletion.copied_since(), activity)
  })
}

// The watcher can't see into every folder, and not every disk's change times are right, so either
// one's word will do. A copy keeps the time that it was modified, so that's no help.
fn may_be_fresh(file: Listed, time: MonotonicTime, activity: Activity) -> Bool {
  activity.has_heard_of(file.path, time) or file.changed >= Clock.now() - (Clock.monotonic() - time)
}

test "a file is fresh if the watcher or the disk says so" {
  (is_heard_of, is_dated_now) = (each(false, true), each(false, true))
  now = Clock.monotonic()
  var activity = Activity.new(now - 1m)
  activity.note(:written("/c/a"), if is_heard_of { now } else { now - 3s })
  changed = if is_dated_now { Clock.now() } else { Clock.now() - 3s }
  file = Listed { path: "/c/a", device: 1, inode: 7, changed }
  expect may_be_fresh(file, now - 2s, activity) == (is_heard_of or is_dated_now)
}
