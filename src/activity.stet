// When each part of the collection last changed, to tell what has settled.
import ./names
import ./watcher { Happening }

pub type Activity {
  // Anything may have happened up to this time.
  watched_since: MonotonicTime,
  last_move: MonotonicTime,
  last_change: Map<Text, MonotonicTime> = Map(),
}

pub fn Activity.new(now: MonotonicTime) -> Activity {
  Activity { watched_since: now, last_move: now }
}

pub fn Activity.note(edit self, happening: Happening, now: MonotonicTime) {
  match happening {
    :created(path) | :written(path) | :touched(path) | :removed(path) | :left(path) =>
      @last_change[path] = now
    :arrived(path) | :folder_arrived(path) | :folder_left(path) => @note_move(path, now)
    :moved(from, to) | :exchanged(from, to) | :folder_moved(from, to) => {
      @note_move(from, now)
      @note_move(to, now)
    }
    :lost => panic("a new Activity is started when events are lost")
  }
}

fn Activity.note_move(edit self, path: Str, now: MonotonicTime) {
  @last_change[path] = now
  @last_move = now
}

// Whether nothing has happened to `path`, or to a folder above it, after `time`.
pub fn Activity.is_quiet_since(self, path: Str, time: MonotonicTime) -> Bool {
  var rest = path
  while not rest.is_empty() {
    if @last_change.get(rest) is some(changed) and changed > time { return false }
    rest = names.folder_of(rest)
  }

  @watched_since <= time
}

pub fn Activity.has_moves_since(self, time: MonotonicTime) -> Bool { @last_move > time }

pub fn Activity.forget_before(edit self, time: MonotonicTime) {
  @last_change.retain((_, changed) => changed >= time)
}

test "a folder's move disturbs what's in it, and nothing else" {
  start = Clock.monotonic()
  var activity = Activity.new(start)
  activity.note(:folder_moved("/c/d", "/c/e"), start + 1s)
  expect not activity.is_quiet_since("/c/e/f/a", start)
  expect activity.is_quiet_since("/c/e/f/a", start + 1s) and activity.is_quiet_since("/c/a", start)
  expect not activity.is_quiet_since("/c/a", start - 1s)
}
