// Tells a document's deletion from its move to another disk, which makes a copy and then deletes
// it.
import ./activity { Activity }
import ./collection { Collection }
import ./names
import ./sighting { Digest, Sighting }
import ./survey { Listed, Survey }
import ./trails { UncheckedSave }

// The files that may have been put in the collection lately, by their sizes and contents. One that
// can't be read has none.
pub type Arrivals { by_contents: Map<(Int, Digest?), List<Listed>> = Map() }

// What became of a document that the watcher saw deleted.
pub type Fate =
  | deleted
  | copied_to(Text)
  | unknown  // It may be a file that can't be read.

// Finds those that look like one of the `sought` files, which `survey` has to have sought too.
pub fn Arrivals.since(
  time: MonotonicTime,
  sought: [Sighting],
  survey: Survey,
  collection: Collection,
  activity: Activity,
) -> Arrivals {
  samples = Set.of(sought.map(file => file.fingerprint.sample))
  var arrivals = Arrivals {}
  for size in Set.of(sought.map(file => file.stamp.size)) {
    for file in survey.files_of_size(size) {
      if not may_have_arrived(file, time, activity) { continue }
      contents: Digest? = {
        opened = collection.open(file.path) else continue
        if not samples.has(opened.sample()) { continue }
        opened.read().fingerprint.whole
      } catch _ {
        none
      }

      arrivals.by_contents.get_or_insert((size, contents), []).push(file)
    }
  }

  arrivals
}

// `known` is the document as it was recorded.
pub fn Arrivals.fate_of(self, known: Sighting, save: UncheckedSave, activity: Activity) -> Fate {
  size = known.stamp.size
  copies = @by_contents.get((size, known.fingerprint.whole)) else []
  if copies.first_where(file => may_be_its_move(file, known, save, activity)) is some(file) {
    return :copied_to(file.path)
  }

  unread = @by_contents.get((size, none)) else []
  if unread.any(file => may_be_its_move(file, known, save, activity)) { :unknown } else { :deleted }
}

fn may_be_its_move(file: Listed, known: Sighting, save: UncheckedSave, activity: Activity) -> Bool {
  original = known.stamp.identity
  is_hard_link = file.device == original.device and file.inode == original.inode
  file.path != save.path and save.deletions.any(deletion => {
    if names.folder_of(file.path) == deletion.folder { return false }

    // The deletion itself has set a hard link's change time.
    if is_hard_link {
      return not activity.is_quiet_since(file.path, deletion.copied_since())
    }

    may_have_arrived(file, deletion.copied_since(), activity)
  })
}

// The watcher can't see into every folder, and not every disk's change times are right, so either
// one's word will do. A copy keeps the time that it was modified, so that's no help.
fn may_have_arrived(file: Listed, time: MonotonicTime, activity: Activity) -> Bool {
  activity.has_heard_of(file.path, time) or file.changed >= Clock.now() - (Clock.monotonic() - time)
}

test "a file is fresh if the watcher or the disk says so" {
  (is_heard_of, is_dated_now) = (each(false, true), each(false, true))
  now = Clock.monotonic()
  var activity = Activity.new(now - 1m)
  activity.note(:written("/c/a"), if is_heard_of { now } else { now - 3s })
  changed = if is_dated_now { Clock.now() } else { Clock.now() - 3s }
  file = Listed { path: "/c/a", device: 1, inode: 7, changed }
  expect may_have_arrived(file, now - 2s, activity) == (is_heard_of or is_dated_now)
}
