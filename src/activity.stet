// When each part of the collection last changed, to tell what has settled.
import ./names
import ./watcher { Happening }

pub type Activity {
  // Anything may have happened up to this time.
  watched_since: MonotonicTime,
  last_move: MonotonicTime,
  last_change: Map<Text, MonotonicTime> = Map(),
  // Those that were seen to be made, and haven't been still for long.
  new_files: Set<Text> = Set(),
}

pub fn Activity.new(now: MonotonicTime) -> Activity {
  Activity { watched_since: now, last_move: now }
}

pub fn Activity.note(edit self, happening: Happening, now: MonotonicTime) {
  match happening {
    :created(path) => @note_new_file(path, now)
    :written(path) | :touched(path) => @last_change[path] = now
    :removed(path) | :left(path) => @note_vacated(path, now)
    :arrived(path) | :folder_arrived(path) | :folder_left(path) => @note_move(path, now)
    :moved(from, to) if @new_files.has(from) => {
      @note_vacated(from, now)
      @note_new_file(to, now)
    }
    :moved(from, to) | :exchanged(from, to) | :folder_moved(from, to) => {
      @note_move(from, now)
      @note_move(to, now)
    }
    :lost => panic("a new Activity is started when events are lost")
  }
}

fn Activity.note_new_file(edit self, path: Str, now: MonotonicTime) {
  @last_change[path] = now
  @new_files.add(path)
}

fn Activity.note_vacated(edit self, path: Str, now: MonotonicTime) {
  @last_change[path] = now
  _ = @new_files.swap_remove(path)
}

fn Activity.note_move(edit self, path: Str, now: MonotonicTime) {
  @note_vacated(path, now)
  @last_move = now
}

// Whether nothing has happened to `path`, or to a folder above it, after `time`.
pub fn Activity.is_quiet_since(self, path: Str, time: MonotonicTime) -> Bool {
  var rest = path
  while not rest.is_empty() {
    if @last_change.get(rest) is some(changed) and changed > time { return false }
    rest = names.folder_of(rest)
  }

  @watched_since <= time
}

// A new file's moves don't count, since it isn't the one that a search is for.
pub fn Activity.has_moves_since(self, time: MonotonicTime) -> Bool { @last_move > time }

pub fn Activity.forget_before(edit self, time: MonotonicTime) {
  @last_change.retain((_, changed) => changed >= time)
  @new_files.retain(path => @last_change.has(path))
}

test "a folder's move disturbs what's in it, and nothing else" {
  start = Clock.monotonic()
  var activity = Activity.new(start)
  activity.note(:folder_moved("/c/d", "/c/e"), start + 1s)
  expect not activity.is_quiet_since("/c/e/f/a", start)
  expect activity.is_quiet_since("/c/e/f/a", start + 1s) and activity.is_quiet_since("/c/a", start)
  expect not activity.is_quiet_since("/c/a", start - 1s)
}

test "an old file's move counts, even from a name that a new one had" {
  start = Clock.monotonic()
  var activity = Activity.new(start)
  activity.note(:created("/c/a"), start)
  activity.note(each(:moved("/c/b", "/c/a"), :exchanged("/c/a", "/c/b"), :arrived("/c/a")), start)
  activity.note(:moved("/c/a", "/c/d"), start + 1s)
  expect activity.has_moves_since(start)
}
