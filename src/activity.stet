// When each part of the collection last changed, to tell what has settled.
import ./names
import ./watcher { Happening }

pub type Activity {
  // Anything may have happened up to this time.
  watched_since: MonotonicTime,
  last_move: MonotonicTime,
  last_change: Map<Text, MonotonicTime> = Map(),
  // When each was seen to be made, until it has been still for long.
  made_at: Map<Text, MonotonicTime> = Map(),
}

pub fn Activity.new(now: MonotonicTime) -> Activity {
  Activity { watched_since: now, last_move: now }
}

pub fn Activity.note(edit self, happening: Happening, now: MonotonicTime) {
  match happening {
    :created(path) => @note_new_file(path, now, now)
    :written(path) | :touched(path) => @last_change[path] = now
    :removed(path) | :left(path) => @note_vacated(path, now)
    :arrived(path) | :folder_arrived(path) | :folder_left(path) => @note_move(path, now)
    :moved(from, to) if @made_at.has(from) => {
      made = @made_at[from]
      @note_vacated(from, now)
      @note_new_file(to, made, now)
    }
    :moved(from, to) | :exchanged(from, to) | :folder_moved(from, to) => {
      @note_move(from, now)
      @note_move(to, now)
    }
    :lost => panic("a new Activity is started when events are lost")
  }
}

fn Activity.note_new_file(edit self, path: Str, made: MonotonicTime, now: MonotonicTime) {
  @last_change[path] = now
  @made_at[path] = made
}

fn Activity.note_vacated(edit self, path: Str, now: MonotonicTime) {
  @last_change[path] = now
  _ = @made_at.swap_remove(path)
}

fn Activity.note_move(edit self, path: Str, now: MonotonicTime) {
  @note_vacated(path, now)
  @last_move = now
}

// Whether nothing has happened to `path`, or to a folder above it, after `time`.
pub fn Activity.is_quiet_since(self, path: Str, time: MonotonicTime) -> Bool {
  @watched_since <= time and not @has_heard_of(path, time)
}

// Whether something is known to have.
pub fn Activity.has_heard_of(self, path: Str, time: MonotonicTime) -> Bool {
  var rest = path
  while not rest.is_empty() {
    if @last_change.get(rest) is some(changed) and changed > time { return true }
    rest = names.folder_of(rest)
  }

  false
}

// A new file's moves don't count, since it isn't the one that a search is for.
pub fn Activity.has_moves_since(self, time: MonotonicTime) -> Bool { @last_move > time }

// Has the files that were made by `time` count as old ones from now on.
pub fn Activity.count_moves_of_files_made_by(edit self, time: MonotonicTime) {
  @made_at.retain((_, made) => made > time)
}

pub fn Activity.forget_before(edit self, time: MonotonicTime) {
  @last_change.retain((_, changed) => changed >= time)
  @made_at.retain((path, _) => @last_change.has(path))
}

test "a folder's move disturbs what's in it, and nothing else" {
  start = Clock.monotonic()
  var activity = Activity.new(start)
  activity.note(:folder_moved("/c/d", "/c/e"), start + 1s)
  expect not activity.is_quiet_since("/c/e/f/a", start)
  expect activity.is_quiet_since("/c/e/f/a", start + 1s) and activity.is_quiet_since("/c/a", start)
  expect not activity.is_quiet_since("/c/a", start - 1s)
}

test "a new file's move counts if it was made before the one that's sought was deleted" {
  start = Clock.monotonic()
  (made, deleted) = (start + each(1s, 2s, 3s), start + 2s)
  var activity = Activity.new(start)
  activity.note(:created("/c/a"), made)
  activity.note(:moved("/c/a", "/c/b"), start + 3s)
  activity.count_moves_of_files_made_by(deleted)
  activity.note(:moved("/c/b", "/c/d"), start + 4s)
  expect activity.has_moves_since(start) == (made <= deleted)
}

test "an old file's move counts, even from a name that a new one had" {
  start = Clock.monotonic()
  var activity = Activity.new(start)
  activity.note(:created("/c/a"), start)
  activity.note(each(:moved("/c/b", "/c/a"), :exchanged("/c/a", "/c/b"), :arrived("/c/a")), start)
  activity.note(:moved("/c/a", "/c/d"), start + 1s)
  expect activity.has_moves_since(start)
}
