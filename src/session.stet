// Runs the tracker on behalf of the commands.
//
// Only one process tracks at a time. If a command did so beside the watcher, it would have to ask
// the registrar about saves that the watcher had seen. So it leaves a request instead: a file that
// holds a reference, or is empty for all, and that the watcher removes once it has caught up.
import codec
import error
import file_details
import io
import sockets
import tasks
import ./collection { Collection }
import ./store { Store }
import ./tracker { News, Tracker, Unsaved }

// How long a command waits for files to settle.
const patience = 15s

// How long it waits for a watcher that's busy, and how often it looks for the answer.
const longest_wait = 2m
const poll_interval = 50ms

const recheck_interval = 10m

// How long a watcher that's told to stop waits for what it has seen to settle.
const parting_time = 3s

// A request is named by this many random bytes, in hex.
const request_id_size = 16

type Request { reference: Text?, deadline: MonotonicTime }

// Brings one link up to date, or with none, all of them. One that keeps changing is left as it is.
pub fn catch_up(collection: Collection, store: Store, reference: Str?, report: fn(News)) {
  _lock = try_lock(tracking_lock(store)) else (ask_or_take_over(store, reference) else return)
  var tracker = Tracker.start(collection, store)
  settle(edit tracker, reference, patience, report)
}

// Returns once the watcher, if there is one, is following what has just been linked.
pub fn tell_watcher(collection: Collection, store: Store, reference: Str?) {
  if try_lock(watching_lock(store)) is none {
    catch_up(collection, store, reference, _ => {})
  }
}

// Returns the lock if its holder ends without answering, as another command does.
fn ask_or_take_over(store: Store, reference: Str?) -> io.Lock? {
  deadline = Clock.monotonic() + longest_wait
  request: Path = "{requests_folder(store)}/{codec.hex(Random.bytes(request_id_size))}"
  loop {
    folder = open_requests(store)
    io.save(request, reference else "", durable: false)
    while io.exists(request) {
      if try_lock(tracking_lock(store)) is some(lock) {
        io.remove(request, durable: false)
        return lock
      }

      if Clock.monotonic() >= deadline {
        fail error.other("the watcher is busy, or has been suspended")
      }

      _ = tasks.sleep(poll_interval)
    }

    // A request that was lost with its folder hasn't been answered.
    if io.stat(requests_folder(store))?.inode == file_details.metadata_of(folder).inode {
      return none
    }
  }
}

// However long a look takes, one is begun after the time is up.
fn settle(edit tracker: Tracker, reference: Str?, limit: Duration, report: fn(News)) {
  deadline = Clock.monotonic() + limit
  while tracker.is_pending(reference) {
    is_last = Clock.monotonic() >= deadline
    for news in tracker.step() { report(news) }
    if is_last { return }
  }
}

// Tracks the collection until a signal says to stop.
pub fn watch(collection: Collection, store: Store, report: fn(News)) {
  // A command holds this lock for an instant, to see whether there's a watcher.
  _watching = io.lock(watching_lock(store), 1s) catch io.Error { reason: :busy, .. } {
    fail error.other("a watcher is running already")
  }

  _tracking = io.lock(tracking_lock(store))
  var tracker = Tracker.start(collection, store), requests = Map<Text, Request>()
  var next_recheck = Clock.monotonic() + recheck_interval
  _ = sockets.until_signal([:int, :term, :hup], parting_time * 3, () => {
    Log.line("catalog: watching")

    // A look that was cut short would take the files that it hadn't read for unreadable ones.
    while not tasks.is_canceled() {
      tasks.uncanceled(forever, () => serve(edit tracker, store, edit requests, report))
      if Clock.monotonic() >= next_recheck {
        tasks.uncanceled(forever, () => tracker.recheck(none))
        next_recheck = Clock.monotonic() + recheck_interval
      }
    }

    tasks.uncanceled(forever, () => {
      tracker.listen()
      settle(edit tracker, none, parting_time, report)
    })
  })
}

// Takes one step, and answers the requests that it has dealt with.
fn serve(edit tracker: Tracker, store: Store, edit requests: Map<Text, Request>, report: fn(News)) {
  take_requests(edit tracker, store, edit requests)
  began = Clock.monotonic()
  all_news = tracker.step() catch Unsaved(failure) { return Log.line("catalog: {failure}") }
  for news in all_news { report(news) }
  for name, request in copy requests {
    if tracker.is_pending(request.reference) and began < request.deadline { continue }
    io.remove("{requests_folder(store)}/{name}", durable: false) catch e {
      tracker.warn(e)
      continue
    }

    _ = requests.swap_remove(name)
  }
}

fn take_requests(edit tracker: Tracker, store: Store, edit requests: Map<Text, Request>) {
  // With the locks gone, nothing would keep a second watcher out.
  if not io.exists(store.folder) { fail io.error(store.folder, :missing) }

  texts = read_new_requests(store, requests) catch e { return tracker.warn(e) }
  for name, text in texts {
    reference: Text? = if text.is_empty() { none } else { text }
    tracker.recheck(reference)
    requests[name] = Request { reference, deadline: Clock.monotonic() + patience }
  }
}

// Other programs leave files of their own in the folder, and those are left alone.
fn read_new_requests(store: Store, taken: Map<Text, Request>) -> Map<Text, Text> {
  folder = open_requests(store)
  var texts = Map<Text, Text>()
  for name in folder.list_names() {
    if taken.has(name) or codec.from_hex(name)?.size != request_id_size { continue }
    texts[name] = folder.read_text(name) catch _ { continue }
  }

  texts
}

fn open_requests(store: Store) -> io.Folder {
  io.make_folders(requests_folder(store), durable: false)
  io.Folder.open_to_read(requests_folder(store))
}

fn try_lock(path: Path) -> io.Lock? {
  io.lock(path, 0s) catch io.Error { reason: :busy, .. } { none }
}

fn watching_lock(store: Store) -> Path { "{store.folder}/watching" }
fn tracking_lock(store: Store) -> Path { "{store.folder}/tracking" }
fn requests_folder(store: Store) -> Path { "{store.folder}/requests" }
