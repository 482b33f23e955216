// What the registrar can ask for. A command that returns a number returns its exit code.
import error
import io
import system
import tasks
import ./collection { Collection }
import ./examiner
import ./ledger { Ledger, Link, Reference, is_relocated_to, keeps_history }
import ./names
import ./numbering { Numbering, OfferNumber, Question }
import ./relocation { Relocation, Route, is_true_copy }
import ./session
import ./sighting { Sighting, Stamp }
import ./store { Store }
import ./tracker { News }
import ./wording { State }

pub data Catalog { collection: Collection, store: Store }

// The exit code for a reference that has no certain place.
const needs_attention: u8 = 3

// Disks stamp files by a clock that ticks more often than this.
const clock_tick = 20ms

// Whether `ledger` has the reference on this very file, at this path.
spec fn has_link(ledger: Ledger, reference: Str, file: Sighting) -> Bool {
  ledger.links.get(reference) is some(link)
    and link.status is :found
    and shares_path_and_inode(link.file, file)
}

spec fn shares_path_and_inode(file: Sighting, other: Sighting) -> Bool {
  file.path == other.path
    and file.stamp.identity.inode == other.stamp.identity.inode
    and file.stamp.identity.born == other.stamp.identity.born
}

// Whether the ledger that was last saved has the reference on the file that `path` leads to, and
// every other reference as it was.
spec fn is_saved(reference: Str, path: Path) -> Bool {
  last io.real_path(given) returned real
    and given == path
    and last Catalog.read_file returned file
    and file.path == real
    and last Store.load returned earlier
    and last Store.change returned saved
    and has_link(saved, reference, file)
    and every other: Text {
      other == reference or saved.links.get(other) == earlier.links.get(other)
    }
}

pub fn Catalog.link(self, reference: Reference, path: Path, may_replace: Bool) {
  claim before Catalog.acknowledge(_, _, _) { is_saved(reference, path) }
  claim if succeeds { Catalog.acknowledge called }
  claim never uses Stdout except [Catalog.acknowledge]

  file = @read_file(io.real_path(path))
  _ = @store.change((edit ledger) => tie(edit ledger, reference, file, may_replace))
  @acknowledge(reference, "{reference}\t{wording.shown(file.path)}")
}

// Links a whole catalog, from lines that have a reference, a tab and a full path. One bad line
// means that none is linked.
pub fn Catalog.import_links(self, may_replace: Bool) {
  claim before Catalog.acknowledge(_, _, _) {
    last Store.change returned saved
      and every Catalog.read_row returned row { has_link(saved, row.0, row.1) }
  }

  claim if succeeds { Catalog.acknowledge called and Catalog.read_row never failed }
  claim never uses Stdout except [Catalog.acknowledge]

  var input = io.stdin(), rows = List<(Reference, Sighting)>(), line_number = 0
  var first_files = Map<Text, Sighting>()
  while input.read_line() is some(line) {
    invariant every Catalog.read_row returned row { rows.has(row) }
    invariant every row in rows {
      if may_replace {
        first_files.get(row.0) is some(first) and shares_path_and_inode(row.1, first)
      }
    }

    line_number += 1
    if line.is_empty() { continue }
    row = @read_row(line) catch e { fail error.other("line {line_number}: {e}") }
    (reference, file) = row

    // With --replace, nothing else would keep a later line from undoing an earlier one.
    if may_replace and not is_same_at_same_path(file, first_files.get_or_insert(reference, file)) {
      fail error.other("line {line_number}: {reference} is given two different files")
    }

    rows.push(row)
  }

  _ = @store.change((edit ledger) => {
    for at, (reference, file) in rows {
      invariant every row in rows[..at] { has_link(ledger, row.0, row.1) }

      tie(edit ledger, reference, file, may_replace)
    }
  })

  @acknowledge(none, "{rows.size.with_noun("link is", "links are")} saved")
}

fn Catalog.read_row(self, line: [u8]) -> (Reference, Sighting) {
  (name, some(path)) =
    line.cut('\t') else fail error.other("expected a reference, a tab and a path")
  text = name.utf8() else fail error.other("the reference isn't UTF-8")
  reference = Reference.of(text) else fail error.other("{text} can't be a reference")
  (reference, @read_file(@collection.name_for(system.decode_file_name(path))))
}

fn tie(edit ledger: Ledger, reference: Reference, file: Sighting, may_replace: Bool) {
  claim if succeeds { has_link(ledger, reference, file) }
  claim keeps_history(old ledger, ledger)
  claim every other: Text {
    other == reference or ledger.links.get(other) == (old ledger).links.get(other)
  }

  // With --replace, her word is for the contents that the file has now.
  claim if may_replace {
    succeeds and ledger.links.get(reference) is some(link) and link.file.has_contents_of(file)
  }

  // Without --replace, only a new or a retired reference is given a file.
  claim if not may_replace
      and (old ledger).links.get(reference) is some(link)
      and link.status is not :retired {
    ledger.links.get(reference) == link
  }

  if ledger.links.get(reference) is some(link) and link.status is not :retired {
    if is_tied_to(link, file) and (file.has_contents_of(link.file) or not may_replace) { return }
    if not may_replace {
      fail error.other("{reference} is linked already; to change its file, use link --replace")
    }
  }

  ledger.link(reference, file, Clock.now())
}

pub fn Catalog.choose(self, reference: Reference, path: Path) {
  claim before Catalog.acknowledge(_, _, _) { is_saved(reference, path) }
  claim if succeeds { Catalog.acknowledge called }
  claim never uses Stdout except [Catalog.acknowledge]

  file = @read_file(io.real_path(path))
  _ = @store.change((edit ledger) => {
    link = link_in(ledger, reference)
    if is_tied_to(link, file) { return }
    if link.doubt() is none { fail error.other("{reference} isn't in doubt") }
    if not is_on_offer(file, link) {
      fail error.other("{file.path} wasn't offered; review again, or use link --replace")
    }

    ledger.link(reference, file, Clock.now())
  })

  @acknowledge(reference, "{reference}\t{wording.shown(file.path)}")
}

// Whether the ledger that was last saved answers the reference's open question with `file` and its
// contents, and has every other reference as it was.
spec fn is_answered(reference: Str, question: Question, file: Sighting) -> Bool {
  last Store.load returned earlier
    and earlier.links.get(reference) is some(asked)
    and asked.status is :in_doubt(_, _)
    and asked.history.size == question.history_size
    and last Store.change returned saved
    and has_link(saved, reference, file)
    and saved.links[reference].file.is_same_file(file)
    and saved.links[reference].file.fingerprint.whole == file.fingerprint.whole
    and saved.links[reference].file.stamp.size == file.stamp.size
    and every other: Text {
      other == reference or saved.links.get(other) == earlier.links.get(other)
    }
}

// The number means the file that `review` last printed it for, whatever the offers' order is now.
pub fn Catalog.pick(self, reference: Reference, number: OfferNumber) {
  claim before Catalog.acknowledge(_, _, _) {
    last Store.load_numbering returned numbering
      and numbering.questions.get(reference) is some(reviewed)
      and number.to_int() is some(n)
      and 1 <= n <= reviewed.offers.size
      and is_answered(reference, reviewed, reviewed.offers[n - 1])
  }

  claim if succeeds { Catalog.acknowledge called }
  claim never uses Stdout except [Catalog.acknowledge]

  // A refusal prints nothing and saves nothing. Only the disk can fail it once a save has begun.
  claim if fails {
    Catalog.acknowledge never called and (io.save never called or io.save failed _)
  }

  question = copy @store.load_numbering().questions.get(reference)
  offer = question?.offer(number)

  // The file is read before the ledger is locked, and the ledger has the first say in a refusal.
  found = if offer is some(shown) { @read_offer(shown.path) } else { none }
  saved = @store.change((edit ledger) => {
    link = link_in(ledger, reference)
    if link.doubt() is none { fail error.other("{reference} isn't in doubt") }
    if question?.history_size != link.history.size {
      fail error.other("the offers for {reference} have no numbers yet; run review")
    }

    shown = offer else fail error.other("{reference} had no offer {number} in the last review")
    file = found else fail error.other("{shown.path} is gone; review again")
    is_as_shown = file.is_same_file(shown) and file.has_contents_of(shown) and @is_unwritten(file)
    if not (is_as_shown and is_on_offer(file, link)) {
      fail error.other("offer {number} has changed since the last review; review again")
    }

    ledger.link(reference, file, Clock.now())
  })

  @acknowledge(reference, "{reference}\t{wording.shown(saved.links[reference].file.path)}")
}

// A change of mode spoils a read too, so it gets a second try.
fn Catalog.read_offer(self, path: Str) -> Sighting? {
  for _ in 0..2 {
    return @collection.open(path)?.read() catch io.Error { reason: :changed, .. } { continue }
  }

  fail error.other("{path} is being changed; review again")
}

// Whether the file is still as it was read, but for its mode.
fn Catalog.is_unwritten(self, file: Sighting) -> Bool {
  @collection.open(file.path) is some(opened)
    and Stamp { ..opened.stamp, changed: file.stamp.changed } == file.stamp
}

fn is_on_offer(file: Sighting, link: Link) -> Bool {
  link.status is :in_doubt(_, offers) and offers.any(offer => is_same_at_same_path(file, offer))
}

fn is_tied_to(link: Link, file: Sighting) -> Bool {
  link.status is :found and is_same_at_same_path(file, link.file)
}

fn is_same_at_same_path(file: Sighting, other: Sighting) -> Bool {
  file.path == other.path and file.is_same_file(other)
}

// Links each reference below the folder `from` to the same path below `to`, if that's a true copy.
pub fn Catalog.relocate(self, from: Str, to: Path, is_dry_run: Bool) -> u8 {
  // Nothing is reported as linked until it's saved.
  claim before report(reported, linked_word) {
    if is_dry_run {
      linked_word == "would link"
    } else {
      last Catalog.save_relocation returned saved and identical(reported, saved)
    }
  }

  claim before Relocation.plan(route, _, _) {
    last full_path_of(given) returned full
      and given == from
      and last Catalog.folder_at returned folder
      and route == Route { from: full, to: folder }
      and session.catch_up returned _
  }

  claim before Catalog.save_relocation(_, given) {
    last Relocation.plan returned planned and identical(given, planned)
  }

  claim Catalog.save_relocation.calls.size <= if is_dry_run { 0 } else { 1 }
  claim if succeeds { report called }
  claim never uses Stdout except [report]

  route = Route { to: @folder_at(to), from: full_path_of(from) }
  session.catch_up(@collection, @store, none, _ => {})
  var relocation = Relocation.plan(route, @store.load(), @collection)
  if relocation.items.is_empty() {
    fail error.other("there's no reference to relocate below {from}")
  }

  if is_dry_run {
    relocation.recheck(@store.load(), @collection)
  } else {
    relocation = @save_relocation(relocation)

    // The watcher hears first, since whatever reads the report may be slow, or stop halfway.
    _ = tasks.sleep(clock_tick)
    @tell_watcher(none)
  }

  report(relocation, if is_dry_run { "would link" } else { "linked" })
  if relocation.is_complete() { 0 } else { needs_attention }
}

spec fn has_carried_out(relocation: Relocation, earlier: Ledger, saved: Ledger) -> Bool {
  (every reference, item in relocation.items {
    if item.outcome is :linked(_) { earlier.links.has(reference) }
  })
    and every reference, link in earlier.links {
      saved.links.get(reference) is some(later)
        and if relocation.items.get(reference)?.outcome is some(:linked(file)) {
          is_relocated_to(later, file) and is_true_copy(file, link.file, relocation.route)
        } else {
          later == link
        }
    }
}

fn Catalog.save_relocation(self, take relocation: Relocation) -> Relocation {
  // It's all in one save, which changes no other link.
  claim Store.change.calls.size <= 1
  claim if succeeds {
    last Store.load returned earlier
      and last Store.change returned saved
      and has_carried_out(result, earlier, saved)
      and result.route == (old relocation).route
  }

  _ = @store.change((edit ledger) => relocation.carry_out(edit ledger, @collection))
  relocation
}

fn Catalog.folder_at(self, path: Path) -> Text {
  real = io.real_path(path)
  if not @collection.has(real) { fail error.other("{real} isn't in the collection's folders") }
  if io.stat(path)?.kind is not some(:folder) { fail error.other("{real} isn't a folder") }
  real
}

// The path needn't exist, so no symbolic link in it is resolved.
fn full_path_of(path: Str) -> Text {
  if path.starts_with("/") { return names.normalized(path) }
  names.normalized("{io.real_path(".")}/{path}")
}

fn report(relocation: Relocation, linked_word: Str) {
  for reference, item in relocation.items {
    Console.print(wording.outcome_line(reference, item, linked_word))
  }

  io.print_error(wording.outcome_counts(relocation.items, linked_word))
}

pub fn Catalog.retire(self, reference: Reference) {
  _ = @store.change((edit ledger) => {
    _ = link_in(ledger, reference)
    ledger.retire(reference, Clock.now())
  })

  @acknowledge(reference, "{reference} is retired")
}

// Tells the registrar that her links are saved. By then the disk's clock has to have ticked, so
// that whatever is done to the files next gets a later time.
fn Catalog.acknowledge(self, reference: Str?, message: Str) {
  _ = tasks.sleep(clock_tick)
  Console.print(message)
  @tell_watcher(reference)
}

fn Catalog.tell_watcher(self, reference: Str?) {
  session.tell_watcher(@collection, @store, reference) catch e {
    Log.line("catalog: that's saved, but the watcher couldn't be told: {e}")
  }
}

fn Catalog.read_file(self, path: Str) -> Sighting {
  claim if succeeds { result.path == path }

  if not @collection.has(path) { fail error.other("{path} isn't in the collection's folders") }
  (@collection.open(path) else fail error.other("{path} isn't a regular file")).read()
}

// Prints a path only after checking that the reference's file is there.
pub fn Catalog.locate(self, reference: Reference) -> u8 {
  claim before io.write_stdout(line) {
    last Store.load returned saved
      and saved.links.get(reference) is some(link)
      and link.status is :found
      and last examiner.is_in_place(checked, _) returned true
      and checked == link
      and line == system.raw_name_bytes(link.file.path) + "\n".bytes
  }

  claim never uses Stdout except [io.write_stdout]
  claim if succeeds { (result == 0) == (io.write_stdout returned _) }

  // Nor is a found link's path held back once its file has been seen in place.
  claim if succeeds
      and last Store.load returned saved
      and saved.links.get(reference)?.status is some(:found)
      and last examiner.is_in_place returned true {
    result == 0
  }

  var link = link_in(@store.load(), reference)
  if link.status is not :retired and not examiner.is_in_place(link, @collection) {
    session.catch_up(@collection, @store, reference, _ => {})
    link = link_in(@store.load(), reference)
  }

  state = @state_of(link)
  if state is :found {
    io.write_stdout(concat([system.raw_name_bytes(link.file.path), "\n"]))
    return 0
  }

  io.print_error("{reference} {state.phrase}; it was last at {wording.shown(link.file.path)}")
  needs_attention
}

pub fn Catalog.scan(self) -> u8 {
  session.catch_up(@collection, @store, none, print_news)
  unplaced = @store.load().links.count((_, link) => @state_of(link).needs_attention)
  if unplaced == 0 { return 0 }
  io.print_error("{unplaced.with_noun("reference has", "references have")} no certain place")
  needs_attention
}

pub fn Catalog.list(self) {
  for reference, link in @up_to_date_links() {
    Console.print("{reference}\t{@state_of(link).word}\t{wording.shown(link.file.path)}")
  }
}

// Prints each reference that has no certain place, with the files to choose from.
pub fn Catalog.review(self) -> u8 {
  // Offers are given numbers only once they've been saved, in that order.
  claim before wording.question(reference, link, _, is_numbered) {
    if is_numbered and link.status is :in_doubt(_, offers) {
      last Store.save_numbering(_, saved) returned _
        and saved.questions.get(reference) == Question { history_size: link.history.size, offers }
    }
  }

  links = @up_to_date_links()
  is_numbered = @number_offers(links)
  var exit_code: u8 = 0
  for reference, link in links {
    state = @state_of(link)
    if not state.needs_attention { continue }
    Console.print(wording.question(reference, link, state, is_numbered))
    exit_code = needs_attention
  }

  exit_code
}

// Returns whether the numbers may be printed. One that wasn't saved would be taken for the same
// number in an earlier review.
fn Catalog.number_offers(self, links: Map<Text, Link>) -> Bool {
  numbering = Numbering.of(links)
  if numbering.questions.is_empty() { return true }
  @store.save_numbering(numbering) catch e {
    Log.line("catalog: the offers have no numbers, since those couldn't be saved: {e}")
    return false
  }

  true
}

fn Catalog.up_to_date_links(self) -> Map<Text, Link> {
  session.catch_up(@collection, @store, none, _ => {})
  @store.load().links
}

// A link counts as found only if its file is there at this moment.
fn Catalog.state_of(self, link: Link) -> State {
  match link.status {
    :found => {
      is_there = examiner.is_in_place(link, @collection) catch _ { return :unreadable }
      if is_there { :found } else { :unsettled }
    }
    :missing => :missing
    :in_doubt(_, _) => :in_doubt
    :retired => :retired
  }
}

pub fn Catalog.watch(self) { session.watch(@collection, @store, print_news) }

fn print_news(news: News) {
  Console.print("{news.reference}\t{wording.entry_line(news.entry)}")
}

pub fn Catalog.show_history(self, reference: Reference) {
  for entry in link_in(@store.load(), reference).history {
    Console.print(wording.entry_line(entry))
  }
}

fn link_in(ledger: Ledger, reference: Str) -> Link {
  ledger.links.get(reference) else fail error.other("{reference} has never been linked")
}
