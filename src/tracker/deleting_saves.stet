// Some editors save by writing a draft, deleting the document and renaming the draft. A move to
// another disk also ends in a deletion, and the next scan may be waiting under a draft's name, so
// the two have to be told apart. This is all that the tracker does about that, in the order that it
// happens. The trail itself only notes each deletion, and goes to a draft that was waiting.
part of tracker

// 1. The document is deleted. It isn't called missing while a draft is still being written.

fn is_awaiting_draft(trail: Trail, outset: Outset) -> Bool {
  trail.whereabouts is :deleted(_)
    and outset.oldest_fresh_draft is some(turn)
    and turn < trail.vacated_in_turn
}

// 2. If the draft is too slow for that, the document goes missing, but keeps its trail.

// The document has to have been deleted under its own name, with nothing taking that since.
fn Tracker.may_yet_be_saved(self, reference: Str, link: Link) -> Bool {
  link.status is :missing
    and @trails.get(reference) is some(trail)
    and trail.whereabouts is :deleted(path)
    and trail.vacated.last() == path
}

// It's kept for nothing but the save, so it mustn't be what raises a question.
fn Tracker.drop_doubted_trails_of_missing(edit self) {
  for reference in @pending {
    is_doubted = @trails.get(reference)?.standing == :doubted
    if is_doubted and @ledger.links[reference].status is :missing { @trails.end(reference) }
  }
}

// 3. The draft takes the name. Nothing is decided until the deletions have been checked.

// The file at `path` is the saved document, unless one of the deletions was really a move.
pub data UncheckedSave { path: Text, deletions: List<Deletion> }

pub fn unchecked_save(trails: Trails, reference: Str) -> UncheckedSave? {
  trail = try trails.get(reference)
  if trail.deletions.is_empty() or trail.standing is :unknown | :doubted { return none }
  UncheckedSave { path: try trail.path(), deletions: trail.deletions }
}

// A copy that's older than this isn't the first half of a move.
fn copied_since(deletion: Deletion) -> MonotonicTime { deletion.earliest - longest_swap }

// Returns how far back the check will need to know what has happened in the collection.
fn Tracker.deletions_need_activity_since(self) -> MonotonicTime? {
  @pending
    .filter_map(reference => copied_since(try (try @trails.get(reference)).deletions.first()))
    .min()
}

// 4. The check looks for a fresh copy of the document in another folder. If there's none, the trail
// vouches for the save, and otherwise the registrar is asked.

// This doesn't wait for anything to settle, since the copy is known only by its contents.
fn Tracker.check_deleting_saves(edit self, began: MonotonicTime) {
  var saves = Map<Text, UncheckedSave>()
  for reference in @pending {
    if unchecked_save(@trails, reference) is some(save) { saves[reference] = save }
  }

  deletions = saves.values().flat_map(save => copy save.deletions)
  since = deletions.map(deletion => copied_since(deletion)).min() else return

  // A new file's moves don't usually spoil a search, but this one is for a new file.
  @activity.count_moves_of_files_made_by(deletions.map(one => one.latest).max() else began)
  sought = saves.keys().map(reference => copy @ledger.links[reference].file)
  survey = Survey.of(@collection, sought)
  for failure in survey.failures { @warn(failure) }
  copies = FreshCopies.since(since, sought, survey, @collection, @activity)
  @listen()
  for reference, save in saves {
    if unchecked_save(@trails, reference) != save { continue }
    elsewhere = copies.sign_of_move(@ledger.links[reference].file, save, @activity) else continue

    // A walk can miss a file that's moved meanwhile, so the next step tries again.
    if elsewhere is :no_sign and @activity.has_moves_since(began) { continue }
    @trails.resolve_deletions(reference, elsewhere)
  }
}

// The files that may have been put in the collection lately, by their sizes and contents.
type FreshCopies { by_contents: Map<(Int, Contents), List<Listed>> = Map() }

type Contents = digest(Digest) | unreadable | changing

// Finds those that look like one of the `sought` files, which `survey` has to have sought too.
fn FreshCopies.since(
  time: MonotonicTime,
  sought: [Sighting],
  survey: Survey,
  collection: Collection,
  activity: Activity,
) -> FreshCopies {
  samples = Set.of(sought.map(file => file.fingerprint.sample))
  var copies = FreshCopies {}
  for size in Set.of(sought.map(file => file.stamp.size)) {
    for file in survey.files_of_size(size) {
      if not may_be_fresh(file, time, activity) { continue }
      contents: Contents = {
        opened = collection.open(file.path) else continue
        if not samples.has(opened.sample()) { continue }
        :digest(opened.read().fingerprint.whole)
      } catch e {
        if e.reason is :changed | :busy { :changing } else { :unreadable }
      }

      copies.by_contents.get_or_insert((size, contents), []).push(file)
    }
  }

  copies
}

// Says where the document, which was recorded as `known`, may have been moved to. Returns none if
// that can't be told yet, since a file that may be its copy changed while it was read.
fn FreshCopies.sign_of_move(
  self,
  known: Sighting,
  save: UncheckedSave,
  activity: Activity,
) -> Elsewhere? {
  if @first_with(:digest(known.fingerprint.whole), known, save, activity) is some(path) {
    return :last_seen_at(path)
  }

  if @first_with(:unreadable, known, save, activity) is not none { return :somewhere }
  if @first_with(:changing, known, save, activity) is none { :no_sign } else { none }
}

fn FreshCopies.first_with(
  self,
  contents: Contents,
  known: Sighting,
  save: UncheckedSave,
  activity: Activity,
) -> Text? {
  files = try @by_contents.get((known.stamp.size, contents))
  files.first_where(file => may_be_its_move(file, known, save, activity))?.path
}

fn may_be_its_move(file: Listed, known: Sighting, save: UncheckedSave, activity: Activity) -> Bool {
  original = known.stamp.identity
  is_hard_link = file.device == original.device and file.inode == original.inode
  file.path != save.path and save.deletions.any(deletion => {
    if names.folder_of(file.path) == deletion.folder { return false }

    // The deletion itself has set a hard link's change time.
    if is_hard_link {
      return not activity.is_quiet_since(file.path, copied_since(deletion))
    }

    may_be_fresh(file, copied_since(deletion), activity)
  })
}

// The watcher can't see into every folder, and not every disk's change times are right, so either
// one's word will do. A copy keeps the time that it was modified, so that's no help.
fn may_be_fresh(file: Listed, time: MonotonicTime, activity: Activity) -> Bool {
  activity.has_heard_of(file.path, time) or file.changed >= Clock.now() - (Clock.monotonic() - time)
}

test "a file is fresh if the watcher or the disk says so" {
  (is_heard_of, is_dated_now) = (each(false, true), each(false, true))
  now = Clock.monotonic()
  var activity = Activity.new(now - 1m)
  activity.note(:written("/c/a"), if is_heard_of { now } else { now - 3s })
  changed = if is_dated_now { Clock.now() } else { Clock.now() - 3s }
  file = Listed { path: "/c/a", device: 1, inode: 7, changed }
  expect may_be_fresh(file, now - 2s, activity) == (is_heard_of or is_dated_now)
}
