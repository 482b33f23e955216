// Watches every folder of the collection with inotify, and reports what happens by full path.
//
// This doesn't use file_watch.watch_tree, which stops watching a renamed folder for a moment, and
// so misses a save that follows the rename. One queue for all the tops also pairs moves between
// them.
import error
import file_trees
import io
import system
import tasks
import unix { Change, Watch }
import ./collection { Collection, Top }
import ./names

pub type Happening =
  | created(Text)
  | written(Text)
  | touched(Text)  // Its metadata changed, or it was closed.
  | removed(Text)
  | left(Text)  // It was moved to somewhere that isn't watched, such as a folder that's just made.
  | arrived(Text)  // It was moved here from somewhere that isn't watched.
  | moved(Text, Text)
  | exchanged(Text, Text)  // Two files swapped names, or one went there and straight back.
  | folder_arrived(Text)
  | folder_left(Text)
  | folder_moved(Text, Text)
  | lost  // Something was missed, so `restart`.

// When a happening was heard of. It may have been in the queue for as long as `lag` by then.
pub data Heard { at: MonotonicTime, lag: Duration = 0s }

pub type Watcher {
  collection: Collection,
  handle: unix.Watcher,
  paths: Map<Int, Text> = Map(),
  ids: Map<Text, Int> = Map(),
}

// The queue counts as empty after this long without a change.
const lull = 20ms

// A queue that's never empty is read for this long, which is ample to get through any backlog.
const longest_read = 250ms

pub fn Watcher.start(collection: Collection) -> Watcher {
  var watcher = Watcher { collection, handle: open_queue() }
  _ = watcher.cover_all()
  watcher
}

// The old watches are dropped first, since there may not be room for two sets.
pub fn Watcher.restart(edit self, collection: Collection) {
  self = Watcher { collection, handle: open_queue() }
  _ = @cover_all()
}

fn open_queue() -> unix.Watcher {
  match Watch.open() {
    :ok(opened) => opened
    :failed(reason) => fail error.other("inotify can't be started: {reason}")
  }
}

// Adds any folders that have appeared unannounced, as by a mount. Returns false if a watched folder
// turns out to have another name.
pub fn Watcher.cover_all(edit self) -> Bool {
  var is_consistent = true
  for top in copy @collection.tops { is_consistent = @cover(top.name) and is_consistent }
  is_consistent
}

// A file may be readable in a folder that isn't watched, as below one that can't be listed.
pub fn Watcher.is_watching(self, folder: Str) -> Bool { @ids.has(folder) }

// Waits up to `wait` for something to happen, and returns all that has, in order.
pub fn Watcher.next(edit self, wait: Duration = lull) -> List<Happening> {
  changes = with_moves_joined(@read_queue(max(wait, lull)))
  var happenings = List<Happening>(), at = 0
  while at < changes.size {
    (happening, count) = @interpret(changes[at..])
    at += count
    if happening is :lost { return [:lost] }
    if happening is some(known) { add_happening(edit happenings, known) }
  }

  // Only now do the names on record match the disk. A moved folder keeps its watches, but it may
  // have been moved before it could get them.
  for happening in happenings {
    if happening is :folder_arrived(path) | :folder_moved(_, path) and not @cover(path) {
      return [:lost]
    }
  }

  happenings
}

// What other programs do can come between the two halves of a move. If a read ends there, it counts
// as a departure and an arrival, and a search finds the file.
fn with_moves_joined(changes: [Change]) -> List<Change> {
  var arrivals = Map<Int, Change>(), joined = List<Change>()
  for change in changes {
    if change.kind is :moved_here { arrivals[change.move_id] = change }
  }

  for change in changes {
    if change.kind is not :moved_here { joined.push(change) }
    if change.kind is :moved_away | :moved_here
        and arrivals.swap_remove(change.move_id) is some(half) {
      joined.push(half)
    }
  }

  joined
}

// An exchange is reported as a move there and a move back, and writes can come between those too.
fn add_happening(edit happenings: List<Happening>, happening: Happening) {
  if happening is :moved(from, to)
      and happenings.find_last_where(earlier => earlier is not :written(_)) is some(at)
      and happenings[at] == :moved(to, from) {
    happenings[at] = :exchanged(to, from)
  } else {
    happenings.push(happening)
  }
}

fn Watcher.read_queue(self, wait: Duration) -> List<Change> {
  var changes = @read_some(wait)
  deadline = Clock.monotonic() + longest_read
  while not changes.is_empty() and Clock.monotonic() < deadline {
    more = @read_some(lull)
    if more.is_empty() { break }
    changes.append(more)
  }

  changes
}

fn Watcher.read_some(self, wait: Duration) -> List<Change> {
  match tasks.limit_waits(wait, () => Watch.read(@handle)) {
    :ok(changes) => changes
    :timed_out | :canceled => []
    :failed(reason) => fail error.other("inotify can't be read: {reason}")
    :malformed => fail error.other("inotify can't be read")
  }
}

// Returns what the first few changes mean, and how many of them that took.
fn Watcher.interpret(edit self, changes: [Change]) -> (Happening?, Int) {
  change = changes[0]
  if change.kind is :events_lost { return (:lost, 1) }
  path = @path_of(change) else return (none, 1)
  if change.name.is_empty() {
    // What happens to any other folder is reported by its parent.
    has_top_gone = change.kind is :watch_ended and @collection.tops.any(top => top.name == path)
    return (if has_top_gone { :lost } else { none }, 1)
  }

  if @move_at(changes) is some((from, to)) {
    if change.is_folder { return (@move_folder(from, to), 2) }
    return (:moved(from, to), 2)
  }

  (if change.is_folder { @folder_change(change, path) } else { file_change(change, path) }, 1)
}

fn Watcher.path_of(self, change: Change) -> Text? {
  folder = try @paths.get(change.id)
  if change.name.is_empty() { folder } else { "{folder}/{system.decode_file_name(change.name)}" }
}

fn Watcher.move_at(self, changes: [Change]) -> (Text, Text)? {
  [away, here, ..] = changes else return none
  is_pair = away.kind is :moved_away and here.kind is :moved_here and away.move_id == here.move_id
  if is_pair { (try @path_of(away), try @path_of(here)) } else { none }
}

fn file_change(change: Change, path: Text) -> Happening {
  match change.kind {
    :created => :created(path)
    :written => :written(path)
    :closed_after_write | :metadata_changed => :touched(path)
    :removed => :removed(path)
    :moved_away => :left(path)
    :moved_here => :arrived(path)
    :watch_ended | :events_lost | :unreadable => :lost
  }
}

fn Watcher.folder_change(edit self, change: Change, path: Text) -> Happening? {
  if change.kind is :removed {
    @forget(path)
    return none
  }

  if change.kind is :moved_away {
    for folder in @folders_within(path) { @forget(folder) }
    return :folder_left(path)
  }

  // A change of mode may have made it readable.
  if change.kind is :created | :moved_here or not @ids.has(path) {
    :folder_arrived(path)
  } else {
    :touched(path)
  }
}

fn Watcher.move_folder(edit self, from: Text, to: Text) -> Happening {
  // It has replaced an empty folder or swapped names with a full one, and there's no telling which.
  if @ids.has(to) { return :lost }

  for folder in @folders_within(from) {
    id = @ids.swap_remove(folder) else panic("it was just listed")
    @remember(id, names.rebase(folder, from, to))
  }

  :folder_moved(from, to)
}

fn Watcher.folders_within(self, path: Str) -> List<Text> {
  @ids.filter_map((folder, _) => if names.is_within(folder, path) { copy folder } else { none })
}

fn Watcher.remember(edit self, id: Int, path: Text) {
  @paths[id] = path
  @ids[path] = id
}

fn Watcher.forget(edit self, path: Str) {
  id = @ids.swap_remove(path) else return
  _ = @paths.swap_remove(id)
  _ = Watch.remove(@handle, id)  // This fails if the folder's removal has ended the watch already.
}

// Watches a folder and those below it, each before it's listed. One that's gone or can't be read is
// left out, and the next search reports it.
fn Watcher.cover(edit self, path: Str) -> Bool {
  top = @collection.top_of(path) else panic("only the collection is watched")
  var is_consistent = true
  if not @add(top, path, edit is_consistent) { return is_consistent }
  {
    file_trees.walk_in(top.open_folder(path), entry => {
      if entry.event is not :found(:folder) { return :skip }
      folder = names.join(path, system.decode_file_name(entry.relative_path))
      if @add(top, folder, edit is_consistent) { :enter } else { :skip }
    })
  } catch io.Error { .. } {}

  is_consistent
}

// Returns whether the folder is now watched under this name.
fn Watcher.add(edit self, top: Top, folder: Str, edit is_consistent: Bool) -> Bool {
  id = match Watch.add(@handle, top.path_to(folder)) {
    :ok(added) => added
    :failed(:full | :too_many) => {
      fail error.other("there are too many folders to watch; raise fs.inotify.max_user_watches")
    }
    :failed(_) => return false
  }

  if (@paths.get(id) else folder) != folder or (@ids.get(folder) else id) != id {
    is_consistent = false
    return false
  }

  @remember(id, folder)
  true
}
