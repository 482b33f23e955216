// Runs a tracker on behalf of a command.
import io
import ./collection { Collection }
import ./store { Store }
import ./tracker { News, Tracker }

// How long a command waits for files to settle.
const patience = 15s

// Brings one link up to date, or with none, all of them. One that keeps changing is left as it is.
pub fn catch_up(collection: Collection, store: Store, reference: Str?, report: fn(News)) {
  _lock = io.lock("{store.folder}/tracking")
  var tracker = Tracker.start(collection, store)
  settle(edit tracker, reference, patience, report)
}

// However long a look takes, one is begun after the time is up.
fn settle(edit tracker: Tracker, reference: Str?, limit: Duration, report: fn(News)) {
  deadline = Clock.monotonic() + limit
  while tracker.is_pending(reference) {
    is_last = Clock.monotonic() >= deadline
    for news in tracker.step() { report(news) }
    if is_last { return }
  }
}
