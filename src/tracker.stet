// Keeps the ledger up to date with the collection, for a moment or for good.
//
// The disk can change while it's being examined. So a look is followed by a read of the watcher's
// queue, and what it found is dropped for any file that wasn't still.
part tracker/deleting_saves

import io
import ./activity { Activity }
import ./collection { Collection }
import ./convergence { stay_distinct }
import ./examiner { Examiner, is_fair }
import ./ledger { Entry, Finding, Ledger, Link, bears_out, is_only }
import ./matching { longest_swap }
import ./names
import ./sighting { Digest, Sighting }
import ./store { Store }
import ./survey { Listed, Survey }
import ./trails { Trails }
import ./trails/trail { Deletion, Elsewhere, Trail }
import ./watcher { Heard, Watcher }

// How long a file has to be left alone before anything is decided about it.
const settle_time = 1s

// The same, while a document has a backup's name or has been deleted, and its editor has yet to put
// the new one in place.
const longest_pause_in_save = 10s

// The least time between looks.
const tick = 200ms

// A lost file is sought again after any change, but for no more than a tenth of the time.
const rest_per_search = 9

const retry_time = 10s

pub type Tracker {
  collection: Collection,
  store: Store,
  watcher: Watcher,
  activity: Activity,
  ledger: Ledger = Ledger.new(),

  // A link has a trail only if it was found in place in a watched folder, and nothing has been
  // missed since. It keeps it if it's deleted and goes missing, in case a slow save is under way.
  trails: Trails = Trails.new(),
  pending: Set<Text> = Set(),  // The links that have to be examined.
  warnings: Set<Text> = Set(),
  next_look: MonotonicTime,
  last_listen: MonotonicTime,  // When it began. Whatever hasn't been heard yet came after that.

  // Whether anything has happened since the links that have no place were last sought.
  is_search_stale: Bool = false,
  next_search: MonotonicTime,
}

// The ledger couldn't be saved. The tracker keeps what it has seen, and tries again.
pub data Unsaved { cause: LogLine }

pub Unsaved is Shown {
  fn text(self) -> LogLine { "the ledger wasn't saved: {@cause}" }
}

// What has been added to a reference's history.
pub data News { reference: Text, entry: Entry }

// How things stood when a step began. It judges by this throughout, whatever it hears meanwhile.
type Outset { time: MonotonicTime, oldest_fresh_draft: Int? }

// What one look at the pending links found.
type Look { unchanged: List<Text> = [], findings: List<Finding> = [] }

pub fn Tracker.start(collection: Collection, store: Store) -> Tracker {
  watcher = Watcher.start(collection)
  now = Clock.monotonic()
  var tracker = Tracker {
    collection,
    store,
    watcher,
    activity: Activity.new(now),
    next_look: now,
    last_listen: now,
    next_search: now,
  }

  tracker.reload()
  tracker
}

// Takes up what the registrar has changed in the ledger.
fn Tracker.reload(edit self) {
  earlier = replace(edit @ledger, @store.load())
  for reference in @ledger.changed_since(earlier) { @start_over(reference) }
}

fn Tracker.start_over(edit self, reference: Str) {
  @trails.end(reference)
  if @ledger.links.has(reference) {
    @pending.add(reference)
  } else {
    _ = @pending.swap_remove(reference)
  }
}

// Examines one link again, or with none, all of them. Not every change raises an event: a mount
// doesn't, and nor does a write from another machine.
pub fn Tracker.recheck(edit self, reference: Str?) {
  // Every save reads the ledger again, so it's safe to carry on with the one in hand.
  @reload() catch e { Log.line("catalog: {e}") }
  if reference is some(one) {
    if @ledger.links.has(one) { @pending.add(one) }
  } else {
    @listen()
    if not @watcher.cover_all() { @restart() }
    @pending.extend(@ledger.links.keys())
  }
}

// Listens until the next look is due, and takes it if anything is pending.
pub fn Tracker.step(edit self) -> List<News> {
  // No reference is put on a file that the ledger gives to another, or that has another's contents.
  claim before Tracker.accept(tracker, look) {
    every finding in look.findings { is_fair(finding, tracker.ledger) }
  }

  // Nor do two that differ come to have the same contents in one look.
  claim before Tracker.accept(_, look) { stay_distinct(look.findings) }

  while @next_look > Clock.monotonic() { @listen(@next_look - Clock.monotonic()) }
  began = Clock.monotonic()
  @next_look = began + tick
  @forget_old_activity(began)
  if @is_search_stale and began >= @next_search { @seek_unplaced(began) }
  if @pending.is_empty() { return [] }

  outset = Outset { time: began, oldest_fresh_draft: @trails.oldest_fresh_draft(began) }
  @find_tops()
  @check_deleting_saves(began)
  @drop_doubted_trails_of_missing()
  var look = @look(outset)
  @listen()
  look.unchanged.retain(reference => @activity.is_quiet_since(@path_of(reference), began))
  look.findings.retain(finding => @still_holds(finding, outset))
  @hold_back_lookalikes(edit look)
  @accept(look)
}

fn Tracker.forget_old_activity(edit self, now: MonotonicTime) {
  needed = @deletions_need_activity_since() else now
  @activity.forget_before(min(needed, now - longest_pause_in_save))
  @trails.forget_abandoned_drafts(now)
}

fn Tracker.find_tops(edit self) {
  earlier = @collection.names()
  @collection = @collection.as_it_is_now()
  if @collection.names() != earlier { @restart() }
}

// This also takes up a link that couldn't be read or watched before.
fn Tracker.seek_unplaced(edit self, now: MonotonicTime) {
  @is_search_stale = false
  @next_search = now + settle_time
  for reference, link in @ledger.links {
    lacks_trail = not @trails.has(reference) and @may_have_trail(link)
    if lacks_trail or link.status is :missing | :in_doubt(_, _) { @pending.add(reference) }
  }
}

// Whether there's more to find out about this reference, or with none, about any.
pub fn Tracker.is_pending(self, reference: Str?) -> Bool {
  if reference is some(one) { @pending.has(one) } else { not @pending.is_empty() }
}

fn Tracker.path_of(self, reference: Str) -> Text { @ledger.links[reference].file.path }

// Notes all that has happened so far.
pub fn Tracker.listen(edit self, wait: Duration = 0s) {
  // Once events have been lost, the watcher vouches for nothing.
  claim if succeeds and any Watcher.next returned happenings { happenings.has(:lost) } {
    every reference: Text { @trails.witness(reference) is :nothing }
  }

  earliest = replace(edit @last_listen, Clock.monotonic())
  happenings = @watcher.next(wait)
  now = Clock.monotonic()
  for happening in happenings {
    if happening is :lost { return @restart() }
    @is_search_stale = true
    @activity.note(happening, now)
    @pending.extend(@trails.note(happening, Heard { at: now, lag: now - earliest }))
  }
}

fn Tracker.restart(edit self) {
  Log.line("catalog: some changes were missed, so every link will be checked")
  @watcher.restart(@collection)
  @activity = Activity.new(Clock.monotonic())
  @trails = Trails.new()
  @pending.extend(@ledger.links.keys())
}

fn Tracker.look(edit self, outset: Outset) -> Look {
  claim identical(@ledger, old @ledger)
  claim if succeeds {
    stay_distinct(result.findings)
      and every finding in result.findings { is_fair(finding, @ledger) }
  }

  var look = Look {}, changed = List<Text>()
  for reference in @pending.keys() {
    link = @ledger.links[reference]
    is_unchanged = (link.status is :retired or examiner.is_in_place(link, @collection)) catch e {
      @give_up(reference, e)
      continue
    }

    if is_unchanged {
      look.unchanged.push(reference)
    } else if @has_settled(reference, outset) {
      changed.push(reference)
    }
  }

  if not changed.is_empty() { look.findings = @examine(changed) }
  look
}

fn Tracker.examine(edit self, references: [Text]) -> List<Finding> {
  claim before Examiner.finding(_, reference, _, _, witness) {
    witness == (old @trails).witness(reference)
  }

  claim identical(@ledger, old @ledger)
  claim if succeeds {
    stay_distinct(result) and every finding in result { is_fair(finding, @ledger) }
  }

  var inquiry = Examiner.new(@collection, @ledger)
  for reference in references {
    if @trails.is_written(reference) { inquiry.forget(@ledger.links[reference].file) }
  }

  var findings = List<Finding>(), unfound = List<Text>()
  for reference in references {
    glanced = inquiry.glance(
      reference,
      @ledger.links[reference],
      @trails.witness(reference),
    ) catch e {
      @give_up(reference, e)
      continue
    }

    if glanced is some(finding) { findings.push(finding) } else { unfound.push(reference) }
  }

  findings.append(@search(edit inquiry, unfound))
  disputed = convergence.withdraw_disputed(edit findings, @ledger)

  // A glance doesn't find all that she may choose from.
  for finding in @search(edit inquiry, disputed) {
    findings.push(Finding { ..finding, verdict: :ask(:anothers) })
  }

  findings
}

fn Tracker.search(edit self, edit inquiry: Examiner, references: [Text]) -> List<Finding> {
  claim identical(@ledger, old @ledger) and identical(@trails, old @trails)
  claim identical(inquiry.owners, (old inquiry).owners)
  claim if succeeds and identical(inquiry.owners.ledger, @ledger) {
    every finding in result { is_fair(finding, @ledger) }
  }

  var findings = List<Finding>()
  if references.is_empty() { return findings }
  began = Clock.monotonic()
  sought = references.flat_map(reference => examiner.sought_for(@ledger.links[reference]))
  survey = Survey.of(@collection, sought)
  for failure in survey.failures { @warn(failure) }
  for reference in references {
    witness = @trails.witness(reference)
    findings.push(inquiry.search(reference, @ledger.links[reference], witness, survey) catch e {
      @give_up(reference, e)
      continue
    })
  }

  for failure in inquiry.failures { @warn(failure) }
  ended = Clock.monotonic()
  @next_search = ended + max(settle_time, (ended - began) * rest_per_search)
  findings
}

// Leaves a link as it is. If the file was only being written to, the next look tries again.
fn Tracker.give_up(edit self, reference: Str, failure: io.Error) {
  if failure.reason is :changed | :busy { return }
  @warn(failure)
  _ = @pending.swap_remove(reference)
}

// Logs each failure once.
pub fn Tracker.warn(edit self, failure: io.Error) {
  if @warnings.add("{failure}") { Log.line("catalog: can't check {failure}") }
}

fn Tracker.has_settled(self, reference: Str, outset: Outset) -> Bool {
  if not @activity.is_quiet_since(@path_of(reference), outset.time - settle_time) { return false }
  trail = @trails.get(reference) else return true
  may_be_saving = trail.may_be_backup() or is_awaiting_draft(trail, outset)
  wait = if may_be_saving { longest_pause_in_save } else { settle_time }
  unchecked_save(@trails, reference) is none
    and trail.names().all(path => @activity.is_quiet_since(path, outset.time - wait))
}

fn Tracker.still_holds(self, finding: Finding, outset: Outset) -> Bool {
  // A walk can miss a file that's moved meanwhile, so it can't say what isn't there.
  rests_on_absence = finding.verdict is not :follow(_, :same_file | :watched | :watched_save)
  if rests_on_absence and @activity.has_moves_since(outset.time) { return false }

  @has_settled(finding.reference, outset)
    and finding.offers.all(file => @activity.is_quiet_since(file.path, outset.time - settle_time))
}

// An edit waits for any other reference's file that looks the same and has yet to settle, so that
// one look judges both.
fn Tracker.hold_back_lookalikes(self, edit look: Look) {
  claim every finding in look.findings { (old look).findings.has(finding) }

  sizes = Set.of(look.findings.filter_map(finding => finding.edited_file()?.stamp.size))
  if sizes.is_empty() { return }
  settled = Set.of(look.unchanged + look.findings.map(finding => copy finding.reference))
  var unsettled = Set<(Int, Digest)>()
  for reference in @pending {
    if settled.has(reference) or @ledger.links[reference].status is not :found { continue }
    witness = @trails.witness(reference)
    opened =
      (@collection.open(witness.path() else @path_of(reference)) catch _ { continue }) else continue
    if sizes.has(opened.stamp.size) {
      unsettled.add((opened.stamp.size, opened.sample() catch _ { continue }))
    }
  }

  look.findings.retain(finding => {
    file = finding.edited_file() else return true
    not unsettled.has((file.stamp.size, file.fingerprint.sample))
  })
}

fn Tracker.accept(edit self, look: Look) -> List<News> {
  // The tracker's ledger changes only to one that has been saved.
  claim identical(@ledger, old @ledger)
    or (last Store.change returned saved and identical(@ledger, saved))

  // It then holds each verdict, unless the registrar has changed that link meanwhile.
  claim every finding in look.findings {
    if succeeds
        and is_only(finding, look.findings)
        and (old @ledger).links.get(finding.reference) == finding.examined
        and every Store.load returned stored {
          stored.links.get(finding.reference) == finding.examined
        } {
      @ledger.links.get(finding.reference) is some(link) and bears_out(link, finding)
    }
  }

  updates = look.findings.filter(finding => finding.is_news())
  prove every finding in look.findings {
    if is_only(finding, look.findings) {
      if bears_out(finding.examined, finding) {
        every update in updates { update.reference != finding.reference }
      } else {
        updates.has(finding) and is_only(finding, updates)
      }
    }
  }

  var overtaken = Set<Text>(), news = List<News>()
  if not updates.is_empty() {
    @ledger = @store.change((edit latest) => {
      overtaken = Set.of(latest.changed_since(@ledger))
      latest.apply_all(updates, Clock.now())
    }) catch e {
      @next_look = Clock.monotonic() + retry_time
      fail Unsaved { cause: "{e}" }
    }
  }

  for reference in look.unchanged {
    if not overtaken.has(reference) { @finish(reference) }
  }

  for finding in look.findings {
    if overtaken.has(finding.reference) { continue }
    @finish(finding.reference)
    for entry in @ledger.links[finding.reference].history[finding.examined.history.size..] {
      news.push(News { reference: finding.reference, entry })
    }
  }

  for reference in overtaken { @start_over(reference) }
  news
}

fn Tracker.finish(edit self, reference: Str) {
  _ = @pending.swap_remove(reference)
  link = @ledger.links[reference]
  if @may_have_trail(link) {
    @trails.begin(reference, link.file.path)
  } else if not @may_yet_be_saved(reference, link) {
    @trails.end(reference)
  }
}

fn Tracker.may_have_trail(self, link: Link) -> Bool {
  link.status is :found and @watcher.is_watching(names.folder_of(link.file.path))
}
