// What the registrar can ask for. A command that returns a number returns its exit code.
import error
import io
import system
import tasks
import ./collection { Collection }
import ./examiner
import ./ledger { Ledger, Link, Reference }
import ./session
import ./sighting { Sighting }
import ./store { Store }
import ./tracker { News }
import ./wording

pub data Catalog { collection: Collection, store: Store }

// The exit code for a reference that has no certain place.
const needs_attention: u8 = 3

// Disks stamp files by a clock that ticks more often than this.
const clock_tick = 20ms

pub fn Catalog.link(self, reference: Reference, path: Path, may_replace: Bool) {
  file = @read_file(io.real_path(path))
  _ = @store.change((edit ledger) => tie(edit ledger, reference, file, may_replace))
  @confirm(reference, "{reference}\t{wording.shown(file.path)}")
}

fn tie(edit ledger: Ledger, reference: Reference, file: Sighting, may_replace: Bool) {
  if ledger.links.get(reference) is some(link) and link.status is not :retired {
    is_repeat =
      link.status is :found and link.file.path == file.path and file.is_same_file(link.file)
    if is_repeat { return }
    if not may_replace {
      fail error.other("{reference} is linked already; to change its file, add --replace")
    }
  }

  ledger.confirm(reference, file, Clock.now())
}

// Tells the registrar that her links are saved. By then the disk's clock has to have ticked, so
// that whatever is done to the files next gets a later time.
fn Catalog.confirm(self, reference: Str?, message: Str) {
  _ = tasks.sleep(clock_tick)
  Console.print(message)
  session.tell_watcher(@collection, @store, reference) catch e {
    Log.line("catalog: that's saved, but the watcher couldn't be told: {e}")
  }
}

fn Catalog.read_file(self, path: Str) -> Sighting {
  if not @collection.has(path) { fail error.other("{path} isn't in the collection's folders") }
  (@collection.open(path) else fail error.other("{path} isn't a regular file")).read()
}

// Prints a path only after checking that the reference's file is there.
pub fn Catalog.locate(self, reference: Reference) -> u8 {
  var link = link_in(@store.load(), reference)
  if link.status is not :retired and not examiner.is_in_place(link, @collection) {
    session.catch_up(@collection, @store, reference, _ => {})
    link = link_in(@store.load(), reference)
  }

  if examiner.is_in_place(link, @collection) {
    io.write_stdout(concat([system.raw_name_bytes(link.file.path), "\n"]))
    return 0
  }

  state = match link.status {
    :found => "has changed, and hasn't settled"
    :missing => "is missing"
    :in_doubt(_, _) => "is in doubt, and is waiting for review"
    :retired => "is retired"
  }

  io.print_error("{reference} {state}; it was last at {wording.shown(link.file.path)}")
  needs_attention
}

pub fn Catalog.scan(self) -> u8 {
  session.catch_up(@collection, @store, none, print_news)
  var unplaced = 0
  for _, link in @store.load().links {
    if link.status is :retired { continue }
    if not (examiner.is_in_place(link, @collection) catch _ { false }) { unplaced += 1 }
  }

  if unplaced == 0 { return 0 }
  io.print_error("{unplaced.with_noun("reference has", "references have")} no certain place")
  needs_attention
}

pub fn Catalog.watch(self) { session.watch(@collection, @store, print_news) }

fn print_news(news: News) {
  Console.print("{news.reference}\t{wording.entry_line(news.entry)}")
}

pub fn Catalog.show_history(self, reference: Reference) {
  for entry in link_in(@store.load(), reference).history {
    Console.print(wording.entry_line(entry))
  }
}

fn link_in(ledger: Ledger, reference: Str) -> Link {
  ledger.links.get(reference) else fail error.other("{reference} has never been linked")
}
