// What the registrar can ask for. The commands are in the parts, and this file has what they share.
// A command that returns a number returns its exit code.
part commands/linking, commands/answering, commands/relocating, commands/reporting

import error
import io
import system
import tasks
import ./collection { Collection }
import ./examiner
import ./ledger { Ledger, Link, Reference, is_relocated_to, keeps_history }
import ./names
import ./numbering { Numbering, OfferNumber, Question }
import ./relocation { Relocation, Route, is_true_copy }
import ./session
import ./sighting { Sighting, Stamp }
import ./store { Store }
import ./tracker { News }
import ./wording { State }

pub data Catalog { collection: Collection, store: Store }

// The exit code for a reference that has no certain place.
const needs_attention: u8 = 3

// Disks stamp files by a clock that ticks more often than this.
const clock_tick = 20ms

// Whether `ledger` has the reference on this very file, at this path.
spec fn has_link(ledger: Ledger, reference: Str, file: Sighting) -> Bool {
  ledger.links.get(reference) is some(link)
    and link.status is :found
    and shares_path_and_inode(link.file, file)
}

spec fn shares_path_and_inode(file: Sighting, other: Sighting) -> Bool {
  file.path == other.path
    and file.stamp.identity.inode == other.stamp.identity.inode
    and file.stamp.identity.born == other.stamp.identity.born
}

// Whether the ledger that was last saved has the reference on the file that `path` leads to, and
// every other reference as it was.
spec fn is_saved(reference: Str, path: Path) -> Bool {
  last io.real_path(given) returned real
    and given == path
    and last Catalog.read_file returned file
    and file.path == real
    and last Store.load returned earlier
    and last Store.change returned saved
    and has_link(saved, reference, file)
    and every other: Text {
      other == reference or saved.links.get(other) == earlier.links.get(other)
    }
}

fn is_tied_to(link: Link, file: Sighting) -> Bool {
  link.status is :found and is_same_at_same_path(file, link.file)
}

fn is_same_at_same_path(file: Sighting, other: Sighting) -> Bool {
  file.path == other.path and file.is_same_file(other)
}

// Tells the registrar that her links are saved. By then the disk's clock has to have ticked, so
// that whatever is done to the files next gets a later time.
fn Catalog.acknowledge(self, reference: Str?, message: Str) {
  _ = tasks.sleep(clock_tick)
  Console.print(message)
  @tell_watcher(reference)
}

fn Catalog.tell_watcher(self, reference: Str?) {
  session.tell_watcher(@collection, @store, reference) catch e {
    Log.line("catalog: that's saved, but the watcher couldn't be told: {e}")
  }
}

fn Catalog.read_file(self, path: Str) -> Sighting {
  claim if succeeds { result.path == path }

  if not @collection.has(path) { fail error.other("{path} isn't in the collection's folders") }
  (@collection.open(path) else fail error.other("{path} isn't a regular file")).read()
}

fn link_in(ledger: Ledger, reference: Str) -> Link {
  ledger.links.get(reference) else fail error.other("{reference} has never been linked")
}
