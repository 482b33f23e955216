// Follows documents through what the watcher reports, and tells a save from a rename.
import ./matching { Witness, longest_save, longest_swap }
import ./names
import ./watcher { Happening, Heard }

// How sure it is that the file at the end of a trail is the document, from most sure to least.
type Standing =
  | untouched
  | followed    // It's the same file, which has been moved or written to.
  | saved       // An editor put it there.
  | heard_late  // The same if the draft was fresh, but the watcher was too far behind to tell.
  | swapped     // It was just made under an ordinary name, and then took the document's.
  | imported    // It took the document's name from outside the collection.
  | unknown     // The watcher has lost track, and a search has to find the document.
  | doubted     // Another file has had the document's name, and not in the way that a save does.

// Where the trail ends: at a file, or at the path from which that was deleted or moved out of
// sight.
type Whereabouts = at(Text) | deleted(Text) | moved_out(Text)

// Whether the document may live on somewhere else, whatever takes its name.
type Elsewhere = no_sign | somewhere | last_seen_at(Text)

type Trail {
  whereabouts: Whereabouts,
  standing: Standing = :untouched,
  elsewhere: Elsewhere = :no_sign,
  is_written: Bool = false,
  vacated: List<Text> = [],  // The names that it has left, where an editor may yet put a new one.
  vacated_in_turn: Int = 0,
  deletions: List<Deletion> = [],  // Those that have yet to be told from a move to another disk.
}

// The document was deleted between these times, and `folder` is where it had its own name.
pub data Deletion { folder: Text, earliest: MonotonicTime, latest: MonotonicTime }

// A copy that's older than this isn't the first half of a move.
pub fn Deletion.copied_since(self) -> MonotonicTime { @earliest - longest_swap }

// The file at `path` is the saved document, unless one of the deletions was really a move.
pub data UncheckedSave { path: Text, deletions: List<Deletion> }

// Where a file came from when it took a name.
type Source =
  | created         // It was made under that name.
  | draft(NewFile)  // It was just made, under a name such as editors use.
  | recent          // It was just made, under some other name.
  | suspect         // It's named like a draft, but wasn't seen to be made just now.
  | outside
  | existing

// A file that was seen to be made. It's a draft if it has a draft's name.
type NewFile { made_in_turn: Int, last_write: Heard }

fn NewFile.age_at(self, now: MonotonicTime) -> Duration { now - @last_write.at }

pub type Trails {
  by_reference: Map<Text, Trail> = Map(),
  references_by_name: Map<Text, Set<Text>> = Map(),
  new_files: Map<Text, NewFile> = Map(),
  // The scratch name that an ordinary file last took, as when names are swapped.
  parked: Text? = none,
  turn: Int = 0,                   // Counts the happenings, to tell which of two came first.
  first_fresh_draft: Int? = none,  // The turn of the oldest draft that had just been written.
}
  // A trail can be found by each of its names, so it hears of all that happens to them.
  claim every reference, trail in @by_reference {
    every name: Text {
      if has_name(trail, name) { is_filed(@references_by_name, name, reference) }
    }
  }

spec fn is_filed(index: Map<Text, Set<Text>>, name: Str, reference: Str) -> Bool {
  index.get(name) is some(named) and named.has(reference)
}

spec fn has_name(trail: Trail, name: Str) -> Bool {
  trail.whereabouts == :at(name) or trail.vacated.has(name)
}

pub fn Trails.new() -> Trails { Trails {} }

// Starts a trail. The reference's file has to be at `path`, with nothing about it left to report.
pub fn Trails.begin(edit self, reference: Str, path: Str) {
  @put(reference, Trail { whereabouts: :at(path) })
}

pub fn Trails.end(edit self, reference: Str) { _ = @take_out(reference) }

pub fn Trails.has(self, reference: Str) -> Bool { @by_reference.has(reference) }

// Whether the watcher saw the document written to.
pub fn Trails.is_written(self, reference: Str) -> Bool {
  @by_reference.get(reference)?.is_written else false
}

pub fn Trails.witness(self, reference: Str) -> Witness {
  claim (result.path() is not none)
    == (@by_reference.get(reference) is some(trail)
      and vouches(trail)
      and trail.standing is not :untouched
      and (trail.standing is :followed or trail.deletions.is_empty()))
  claim if @by_reference.get(reference) is some(trail) {
    match result {
      :followed(path) => trail.whereabouts == :at(path) and trail.standing is :followed
      :saved(path) => trail.whereabouts == :at(path) and trail.standing is :saved
      :swapped(path) =>
        trail.whereabouts == :at(path) and trail.standing is :heard_late | :swapped | :imported
      :nothing => trail.standing is :untouched | :followed | :unknown
      :name_taken => trail.standing is not :untouched | :followed and trail.elsewhere is :no_sign
      :displaced(_) =>
        trail.standing is not :untouched | :followed and trail.elsewhere is not :no_sign
    }
  }

  @by_reference.get(reference)?.witness() else :nothing
}

// Whether the document was deleted under its own name, and nothing has taken that since.
pub fn Trails.is_deleted(self, reference: Str) -> Bool {
  trail = @by_reference.get(reference) else return false
  trail.whereabouts is :deleted(path) and trail.vacated.last() == path
}

pub fn Trails.is_doubted(self, reference: Str) -> Bool {
  @by_reference.get(reference)?.standing == :doubted
}

pub fn Trails.first_deletion(self, reference: Str) -> Deletion? {
  (try @by_reference.get(reference)).deletions.first()
}

// Returns the save that the watcher won't vouch for until it's confirmed.
pub fn Trails.unchecked_save(self, reference: Str) -> UncheckedSave? {
  trail = try @by_reference.get(reference)
  if trail.deletions.is_empty() or trail.standing is :unknown | :doubted { return none }
  UncheckedSave { path: try trail.path(), deletions: trail.deletions }
}

pub fn Trails.confirm_save(edit self, reference: Str) {
  _ = @change([reference], (edit trail) => trail.deletions = [])
}

// The document may have gone to another disk, and `destination` is where, if that's known.
pub fn Trails.doubt_save(edit self, reference: Str, destination: Text?) {
  _ = @change([reference], (edit trail) => {
    trail.lower(:doubted)
    trail.suspect(if destination is some(path) { :last_seen_at(path) } else { :somewhere })
  })
}

// Returns the names where more may happen to the document.
pub fn Trails.names_of(self, reference: Str) -> List<Text> {
  @by_reference.get(reference)?.names() else []
}

// Whether an editor seems to be halfway through saving it, as of the last `age_drafts`.
pub fn Trails.may_be_saving(self, reference: Str) -> Bool {
  trail = @by_reference.get(reference) else return false
  has_waiting_draft = @first_fresh_draft is some(turn) and turn < trail.vacated_in_turn
  trail.may_be_backup() or (trail.whereabouts is :deleted(_) and has_waiting_draft)
}

// Forgets the drafts that have been abandoned, and notes which are still fresh.
pub fn Trails.age_drafts(edit self, now: MonotonicTime) {
  @new_files.retain((_, file) => file.age_at(now) <= longest_save)
  @first_fresh_draft = @new_files
    .filter_map((path, file) => {
      if file.age_at(now) <= longest_swap and @has_drafts_name(path) {
        file.made_in_turn
      } else {
        none
      }
    })
    .min()
}

fn Trails.has_drafts_name(self, path: Str) -> Bool {
  names.is_scratch(path) or names.stems_of(path).any(stem => @references_by_name.has(stem))
}

// Returns the references that the happening concerns.
pub fn Trails.note(edit self, happening: Happening, heard: Heard) -> List<Text> {
  claim are_kept(old self, self, result)
  claim is_justified(happening, old self, self, heard)

  // A trail keeps to its file through a rename or a folder's move.
  claim every reference, trail in old @by_reference {
    if vouches(trail)
        and trail.whereabouts is :at(path)
        and @by_reference.get(reference) is some(later) {
      match happening {
        :moved(from, to) if from == path => vouches(later) and later.whereabouts == :at(to)
        :folder_moved(from, to) =>
          vouches(later) and later.whereabouts == :at(names.rebase(path, from, to))
        else => true
      }
    }
  }

  // It goes to the new document when a draft is swapped in or the old one has become its backup.
  claim every reference, trail in old @by_reference {
    if trail.standing is :untouched | :followed | :saved
        and @by_reference.get(reference) is some(later) {
      match happening {
        :moved(_, path)
          if trail.whereabouts == :at(path) and is_save(happening, path, trail, old self, heard) =>
            later.standing is :saved and later.whereabouts == :at(path)
        :created(path) if is_save(happening, path, trail, old self, heard) =>
          later.standing is :saved and later.whereabouts == :at(path)
        else => true
      }
    }
  }

  // Wherever the document has gone, a draft that may be its save is never doubted.
  claim every reference, trail in old @by_reference {
    if trail.standing is not :imported | :unknown | :doubted
        and happening is :moved(from, to)
        and is_its_draft(old self, trail, from, to, heard) {
      @by_reference.get(reference) is some(later)
        and vouches(later)
        and later.whereabouts == :at(to)
    }
  }

  // A document counts as deleted just when it's seen to be.
  claim every reference, trail in old @by_reference {
    if @by_reference.get(reference) is some(later) and later.whereabouts is not :at(_) {
      (later.whereabouts is :deleted(_))
        == if trail.whereabouts is :at(path) {
          happening == :removed(path)
        } else {
          trail.whereabouts is :deleted(_)
        }
    }
  }

  // Every deletion is left to be checked, from as early as it may have been.
  claim every reference, trail in old @by_reference {
    if happening is :removed(path) and trail.whereabouts == :at(path) {
      @by_reference.get(reference)?.deletions.last()?.earliest == heard.at - heard.lag
    }
  }

  // If it's drawn to a doubtful file while the document is elsewhere, that's remembered.
  claim every reference, trail in old @by_reference {
    if trail.standing is :untouched | :followed | :saved | :heard_late | :swapped
        and @by_reference.get(reference) is some(later)
        and later.standing is :doubted {
      match (happening, trail.whereabouts) {
        (:created(name) | :arrived(name), :at(path)) if name != path =>
          later.whereabouts == :at(path) or later.elsewhere is not :no_sign
        (:moved(from, to), :at(path)) if from != path and to != path =>
          later.whereabouts == :at(path) or later.elsewhere is not :no_sign
        else => true
      }
    }
  }

  // So is a document's leaving sight, since it lives on whatever takes its name.
  claim every reference, trail in old @by_reference {
    if happening is :left(path) and trail.whereabouts == :at(path) {
      @by_reference.get(reference) is some(later) and later.elsewhere is not :no_sign
    }
  }

  // A write is never forgotten, since the file's times may not show it.
  claim every reference, trail in old @by_reference {
    if trail.is_written or (happening is :written(path) and trail.whereabouts == :at(path)) {
      @is_written(reference)
    }
  }

  // A file counts as new only if it was seen to be made. Folders' moves are left out.
  claim every name, _ in @new_files {
    happening is :folder_moved(_, _)
      or happening == :created(name)
      or any earlier, _ in old @new_files { carries(happening, earlier, name) }
  }

  @turn += 1
  turn = @turn
  match happening {
    :created(path) => {
      @new_files[path] = NewFile { made_in_turn: turn, last_write: heard }
      @change_named(path, (edit trail) => trail.meet(path, :created, heard))
    }
    :written(path) => {
      if edit @new_files.get(path) is some(file) { file.last_write = heard }
      @change_named(path, (edit trail) => if trail.is_at(path) { trail.note_write() })
    }
    :touched(path) => @change_named(path, (edit trail) => trail.lower(:followed))
    :removed(path) => {
      _ = @new_files.swap_remove(path)
      @change_named(path, (edit trail) => if trail.is_at(path) {
        trail.note_deletion(path, turn, heard)
      })
    }
    :left(path) => {
      _ = @new_files.swap_remove(path)
      @change_named(path, (edit trail) => if trail.is_at(path) { trail.note_move_out(path, turn) })
    }
    :arrived(path) => {
      _ = @new_files.swap_remove(path)
      @change_named(path, (edit trail) => trail.meet(path, :outside, heard))
    }
    :moved(from, to) => @move(from, to, heard)
    :exchanged(first, second) => @exchange(first, second, heard)
    :folder_moved(from, to) => {
      @rebase_new_files(from, to)
      @change_within(from, (edit trail) => trail.rebase(from, to))
    }
    :folder_left(path) => {
      @new_files.retain((name, _) => not names.is_within(name, path))
      @change_within(path, (edit trail) => trail.lose_sight())
    }
    :folder_arrived(_) => []
    :lost => panic("the trails are dropped when events are lost")
  }
}

// No trail is dropped, or changed without being `reported`, and no doubt, write or deletion is
// forgotten.
spec fn are_kept(before: Trails, after: Trails, reported: [Text]) -> Bool {
  every reference, trail in before.by_reference {
    after.by_reference.get(reference) is some(later)
      and (later == trail or reported.has(reference))
      and Int(later.standing) >= Int(trail.standing)
      and (later.elsewhere is not :no_sign or trail.elsewhere is :no_sign)
      and (later.is_written or not trail.is_written)
      and later.deletions.size >= trail.deletions.size
  }
}

spec fn none_leave_sight(before: Trails, after: Trails) -> Bool {
  every reference, trail in before.by_reference {
    if after.by_reference.get(reference) is some(later) and later.whereabouts is not :at(_) {
      trail.whereabouts is not :at(_) and later.whereabouts == trail.whereabouts
    }
  }
}

// Each trail that's vouched for has kept to the same file, or gone to a new one by a save or a
// swap.
spec fn is_justified(happening: Happening, before: Trails, after: Trails, heard: Heard) -> Bool {
  every reference, trail in before.by_reference {
    if after.by_reference.get(reference) is some(later)
        and vouches(later)
        and later.whereabouts is :at(path) {
      (trail.whereabouts is :at(earlier)
          and carries(happening, earlier, path)
          and (later.standing == trail.standing or later.standing is :followed))
        or (later.standing is :saved | :heard_late | :swapped | :imported
          and is_save(happening, path, trail, before, heard))
        or (later.standing is :swapped | :imported
          and is_swap(happening, path, trail, before, heard.at))
    }
  }
}

// Whether the watcher would say that the file at the trail's end is the document, or may be.
spec fn vouches(trail: Trail) -> Bool {
  trail.whereabouts is :at(_) and trail.standing is not :unknown | :doubted
}

// Whether the happening leaves at `later` the very file that was at `path`.
spec fn carries(happening: Happening, path: Str, later: Str) -> Bool {
  match happening {
    :created(name) | :arrived(name) | :removed(name) | :left(name) => name != path and later == path
    :written(_) | :touched(_) | :folder_arrived(_) => later == path
    :moved(from, to) => if from == path { later == to } else { to != path and later == path }
    :exchanged(first, second) => if first == path {
      later == second
    } else if second == path {
      later == first
    } else {
      later == path
    }
    :folder_moved(from, to) => later == names.rebase(path, from, to)
    :folder_left(folder) => not names.is_within(path, folder) and later == path
    :lost => false
  }
}

// Whether `from` was seen to be made, has a draft's name, and is no reference's document.
spec fn is_draft(trails: Trails, from: Str, to: Str) -> Bool {
  trails.new_files.has(from)
    and (names.is_scratch(from) or names.adds_suffix_to(from, to))
    and every _, trail in trails.by_reference { trail.whereabouts != :at(from) }
}

// Whether the happening is the last step of a save of the trail's document, which leaves it at
// `path`.
spec fn is_save(
  happening: Happening,
  path: Str,
  trail: Trail,
  trails: Trails,
  heard: Heard,
) -> Bool {
  match happening {
    :created(name) => name == path and is_backed_up(trail, path)
    :moved(from, to) => to == path and is_its_draft(trails, trail, from, to, heard)
    :exchanged(first, second) => (second == path
        and is_its_draft(trails, trail, first, second, heard))
      or (first == path and is_its_draft(trails, trail, second, first, heard))
    else => false
  }
}

// Whether the document has left `path` for a name that its own backup would have.
spec fn is_backed_up(trail: Trail, path: Str) -> Bool {
  trail.vacated.last() == path
    and trail.whereabouts is :at(backup)
    and backup != path
    and names.is_backup_in_any_folder(backup, path)
}

// If the document has gone on to any other name, the draft has to have been made before it left.
spec fn is_its_draft(trails: Trails, trail: Trail, from: Str, to: Str, heard: Heard) -> Bool {
  is_draft(trails, from, to)
    and (trail.whereabouts == :at(to)
      or is_backed_up(trail, to)
      or (trail.vacated.last() == to
        and trails.new_files.get(from) is some(draft)
        and draft.made_in_turn < trail.vacated_in_turn
        and may_have_been_saved(trail, to, heard.at - draft.last_write.at, heard.lag)))
}

// Whether a draft of this age may be the save of a document that has left `path`. The document has
// a backup's or a draft's name, or else it's in the same folder or was deleted there, and the draft
// is fresh. After a deletion, it's enough that it may have been `lag` ago.
spec fn may_have_been_saved(trail: Trail, path: Str, age: Duration, lag: Duration) -> Bool {
  opaque
  match trail.whereabouts {
    :at(last) => is_renamed_as_scratch(last, path) or (shares_folder(last, path) and age <= 2s)
    :deleted(last) =>
      is_renamed_as_scratch(last, path) or (shares_folder(last, path) and age - lag <= 2s)
    :moved_out(last) => is_renamed_as_scratch(last, path)
  }
}

spec fn is_renamed_as_scratch(last: Str, path: Str) -> Bool {
  names.is_scratch(last) and names.name_of(last) != names.name_of(path)
}

spec fn shares_folder(path: Str, other: Str) -> Bool {
  names.folder_of(path) == names.folder_of(other)
}

// Whether it gives the document's name to a file from outside, or to one that has just been
// written.
spec fn is_swap(
  happening: Happening,
  path: Str,
  trail: Trail,
  trails: Trails,
  now: MonotonicTime,
) -> Bool {
  (trail.whereabouts == :at(path) or is_backed_up(trail, path)) and match happening {
    :arrived(name) => name == path
    :moved(from, to) =>
      to == path and trails.new_files.get(from) is some(file) and now - file.last_write.at <= 2s
    else => false
  }
}

fn Trails.move(edit self, from: Str, to: Str, heard: Heard) -> List<Text> {
  claim are_kept(old self, self, result)
  claim is_justified(:moved(from, to), old self, self, heard) by {
    // These steps take the trails that stay with their files, and then those that don't.
    prove every reference, trail in old @by_reference {
      if @by_reference.get(reference) is some(later) and vouches(later) {
        if trail.whereabouts == :at(from) {
          later.whereabouts == :at(to)
            and (later.standing == trail.standing or later.standing is :followed)
        } else {
          later.whereabouts == :at(to)
            or (later.whereabouts == trail.whereabouts and later.standing == trail.standing)
        }
      }
    }

    prove every reference, trail in old @by_reference {
      if @by_reference.get(reference) is some(later)
          and vouches(later)
          and later.whereabouts == :at(to)
          and trail.whereabouts != :at(from) {
        if is_draft(old self, from, to) {
          later.standing is :saved | :heard_late | :swapped | :imported
            and is_its_draft(old self, trail, from, to, heard)
        } else {
          later.standing is :swapped | :imported
            and is_swap(:moved(from, to), to, trail, old self, heard.at)
        }
      }
    }
  }

  claim none_leave_sight(old self, self)
  claim every name, _ in @new_files {
    if name == to {
      (old @new_files).has(from)
    } else {
      name != from and (old @new_files).has(name)
    }
  }

  (source, turn) = (@source_of(from, to, heard.at), @turn)
  _ = @new_files.swap_remove(to)
  if @new_files.swap_remove(from) is some(file) and source is :draft(_) and names.is_scratch(to) {
    @new_files[to] = file
  }

  if @parked == from { @parked = none }
  if source is :existing | :recent and names.is_scratch(to) { @parked = to }

  @change(@named(from) + @named(to), (edit trail) => {
    if trail.is_at(from) { return trail.note_rename(to, turn) }

    // A trail that has lost its document can't tell a harmless rename at one of its names.
    if trail.standing is :unknown { trail.lower(:doubted) }
    trail.meet(to, source, heard)
  })
}

// Exchanging a draft with a document saves it. With any other new file it might, and an exchange of
// two old ones may really be a rename that was undone, so it's left for a search to sort out.
fn Trails.exchange(edit self, first: Str, second: Str, heard: Heard) -> List<Text> {
  claim are_kept(old self, self, result)
  claim is_justified(:exchanged(first, second), old self, self, heard) by {
    prove if not is_draft(old self, first, second) and not is_draft(old self, second, first) {
      every reference, trail in old @by_reference {
        if @by_reference.get(reference) is some(later) and vouches(later) {
          later == trail and trail.whereabouts != :at(first) and trail.whereabouts != :at(second)
        }
      }
    }
  }

  claim none_leave_sight(old self, self)
  claim every name, _ in @new_files {
    (old @new_files).has(if name == first { second } else if name == second { first } else { name })
  }

  (forward, back, turn) =
    (@source_of(first, second, heard.at), @source_of(second, first, heard.at), @turn)
  if forward is :draft(_) { return @move(first, second, heard) }
  if back is :draft(_) { return @move(second, first, heard) }
  _ = @new_files.swap_remove(first)
  _ = @new_files.swap_remove(second)
  @change(@named(first) + @named(second), (edit trail) => {
    if trail.is_at(first) {
      trail.note_rename(second, turn)
    } else if trail.is_at(second) {
      trail.note_rename(first, turn)
    }

    trail.suspect(:somewhere)
    if forward is :recent or back is :recent { trail.lower(:doubted) } else { trail.lose_sight() }
  })
}

fn Trails.source_of(self, from: Str, to: Str, now: MonotonicTime) -> Source {
  claim (result is :draft(_)) == is_draft(self, from, to)
  claim if result is :draft(draft) { @new_files.get(from) == draft }

  if @named(from).any(reference => @by_reference[reference].is_at(from)) { return :existing }
  if @new_files.get(from) is some(file) {
    if names.is_scratch(from) or names.adds_suffix_to(from, to) { return :draft(file) }
    if file.age_at(now) <= longest_swap { return :recent }
  }

  if names.is_suspected_draft_of(from, to) and @parked != from { :suspect } else { :existing }
}

fn Trails.rebase_new_files(edit self, from: Str, to: Str) {
  for name in @new_files.keys().filter(name => names.is_within(name, from)) {
    @new_files[names.rebase(name, from, to)] =
      @new_files.swap_remove(name) else panic("it's listed")
  }
}

fn Trails.named(self, path: Str) -> List<Text> { @references_by_name.get(path)?.keys() else [] }

fn Trails.change_named(edit self, path: Str, change: fn(edit Trail)) -> List<Text> {
  @change(@named(path), change)
}

fn Trails.change_within(edit self, folder: Str, change: fn(edit Trail)) -> List<Text> {
  claim every reference, trail in old @by_reference {
    @by_reference.get(reference) is some(later)
      and (if result.has(reference) {
        changed(trail, change) returns _ and later == changed(trail, change)
      } else {
        later == trail
      })
      and if trail.whereabouts is :at(path) and names.is_within(path, folder) {
        result.has(reference)
      }
  }

  var references = List<Text>()
  for name, named in @references_by_name {
    invariant every done, its in @references_by_name {
      if not _rest.has(done) and names.is_within(done, folder) {
        every reference in its { references.has(reference) }
      }
    }

    if names.is_within(name, folder) { references.append(named.keys()) }
  }

  prove every reference, trail in @by_reference {
    if trail.whereabouts is :at(path) and names.is_within(path, folder) {
      has_name(trail, path)
        and is_filed(@references_by_name, path, reference)
        and references.has(reference)
    }
  }

  @change(references, change)
}

fn Trails.change(edit self, take references: List<Text>, change: fn(edit Trail)) -> List<Text> {
  claim every reference: Text { result.has(reference) == (old references).has(reference) }
  claim every reference, trail in old @by_reference {
    @by_reference.get(reference) is some(later)
      and if result.has(reference) {
        changed(trail, change) returns _ and later == changed(trail, change)
      } else {
        later == trail
      }
  }

  references.sort()
  references.dedup()
  prove every j in 0..references.size {
    every i in 0..j { references[i] != references[j] }
  }

  for at, reference in references {
    invariant every other, earlier in old @by_reference {
      @by_reference.get(other) is some(later)
        and if references[..at].has(other) {
          changed(earlier, change) returns _ and later == changed(earlier, change)
        } else {
          later == earlier
        }
    }

    trail = @take_out(reference) else panic("only a reference with a trail is indexed")
    @put(reference, changed(trail, change))
  }

  references
}

fn changed(take trail: Trail, change: fn(edit Trail)) -> Trail {
  change(edit trail)
  trail
}

fn Trails.put(edit self, reference: Str, take trail: Trail) {
  claim @by_reference.get(reference) == old trail
  claim every other: Text {
    other == reference or @by_reference.get(other) == (old @by_reference).get(other)
  }

  @end(reference)
  trail_names = trail.names()
  for at, name in trail_names {
    invariant every other, kept in @by_reference {
      every its: Text {
        if has_name(kept, its) { is_filed(@references_by_name, its, other) }
      }
    }

    invariant every done in trail_names[..at] { is_filed(@references_by_name, done, reference) }

    @references_by_name.get_or_insert(name, Set()).add(reference)
  }

  @by_reference[reference] = trail
}

fn Trails.take_out(edit self, reference: Str) -> Trail? {
  claim result == (old @by_reference).get(reference) and not @by_reference.has(reference)
  claim every other: Text {
    other == reference or @by_reference.get(other) == (old @by_reference).get(other)
  }

  trail = try @by_reference.swap_remove(reference)
  for name in trail.names() {
    edit named = @references_by_name.get(name) else continue
    _ = named.swap_remove(reference)
    if named.is_empty() { _ = @references_by_name.swap_remove(name) }
  }

  trail
}

fn Whereabouts.last_path(self) -> Str {
  match self {
    :at(path) | :deleted(path) | :moved_out(path) => path
  }
}

fn Trail.path(self) -> Str? {
  if @whereabouts is :at(path) { path } else { none }
}

fn Trail.is_at(self, path: Str) -> Bool { @whereabouts is :at(now) and now == path }

fn Trail.witness(self) -> Witness {
  match (@standing, @path()) {
    (:untouched | :unknown, _) | (:followed, none) => :nothing
    (:followed, some(path)) => :followed(path)
    (:saved, some(path)) if @deletions.is_empty() => :saved(path)
    (:heard_late | :swapped | :imported, some(path)) if @deletions.is_empty() => :swapped(path)
    else => @witness_of_doubt()
  }
}

fn Trail.witness_of_doubt(self) -> Witness {
  ends: List<Text> = if @whereabouts is :at(path) { [path] } else { [] }
  match @elsewhere {
    :no_sign => :name_taken
    :somewhere => :displaced(ends)
    :last_seen_at(path) => :displaced([path] + ends)
  }
}

fn Trail.names(self) -> List<Text> {
  if @whereabouts is :at(path) { @vacated + [path] } else { @vacated }
}

fn Trail.has_taken_scratch_name(self) -> Bool {
  @whereabouts is :at(path) and names.is_scratch(path) and not @vacated.is_empty()
}

// A name such as a.txt.1 is followed in the end, but only if nothing takes the old one first.
fn Trail.may_be_backup(self) -> Bool {
  @has_taken_scratch_name()
    or (@whereabouts is :at(path)
      and @vacated.last() is some(earlier)
      and path.starts_with(earlier))
}

fn Trail.lower(edit self, standing: Standing) {
  if Int(standing) > Int(@standing) { @standing = standing }
}

// An imported file is judged by its times, so there's no telling once they've been overwritten.
fn Trail.rewrite(edit self, standing: Standing) {
  @lower(if @standing is :imported { :doubted } else { standing })
}

// Takes note of a sign that the document is elsewhere. The first place that's known is kept.
fn Trail.suspect(edit self, take sign: Elsewhere) {
  if @elsewhere is not :last_seen_at(_) and sign is not :no_sign { @elsewhere = sign }
}

fn Trail.note_write(edit self) {
  @rewrite(:followed)
  @is_written = true
}

fn Trail.note_rename(edit self, to: Str, turn: Int) {
  @leave_for(:at(to), turn)
  @vacated.retain(name => name != to)
}

fn Trail.note_deletion(edit self, path: Str, turn: Int, heard: Heard) {
  @leave_for(:deleted(path), turn)
  folder = names.folder_of(@vacated.last() else path)
  @deletions.push(Deletion { folder, earliest: heard.at - heard.lag, latest: heard.at })
}

fn Trail.note_move_out(edit self, path: Str, turn: Int) {
  @leave_for(:moved_out(path), turn)
  @suspect(:somewhere)
}

// An editor won't put the new document under the name of a backup, so that one isn't remembered.
fn Trail.leave_for(edit self, take next: Whereabouts, turn: Int) {
  if not @has_taken_scratch_name() {
    @vacated.push(@path() else panic("it was just seen to leave"))
    @vacated_in_turn = turn
  }

  @whereabouts = next
  @lower(:followed)
}

// What a file is to the document, when it takes a name.
type Role =
  | bystander            // It has nothing to do with it.
  | successor(Standing)  // It's the document's new version, as surely as this.
  | rival                // There's no telling, so the trail goes to it and is doubted.

// Another file has taken the name `path`.
fn Trail.meet(edit self, path: Str, source: Source, heard: Heard) {
  match @role_of(path, source, heard) {
    :bystander => @vacated.retain(name => name != path)
    :successor(standing) => @pass_to(path, standing)
    :rival => {
      @suspect(@sign_against(path, source))
      @pass_to(path, :doubted)
    }
  }
}

fn Trail.role_of(self, path: Str, source: Source, heard: Heard) -> Role {
  if not (@is_at(path) or @vacated.has(path)) { return :bystander }
  is_expected = @is_at(path) or @has_become_backup_of(path)
  match source {
    :existing if @is_renamed_from(path) => :bystander
    _ if @standing is :unknown => :rival
    :created if is_expected and not @is_at(path) => :successor(:saved)
    :draft(_) if is_expected => :successor(:saved)
    :draft(draft) if @was_awaited_by(draft, path) => @role_of_waiting(draft, path, heard)
    :recent if is_expected => :successor(:swapped)
    :outside if is_expected => :successor(:imported)
    else => :rival
  }
}

fn Trail.has_become_backup_of(self, path: Str) -> Bool {
  @vacated.last() == path
    and @whereabouts is :at(backup)
    and names.is_backup_in_any_folder(backup, path)
}

// Whether the document is in sight under another name, and one that no backup would have.
fn Trail.is_renamed_from(self, path: Str) -> Bool {
  @whereabouts is :at(now) and now != path and not @may_be_backup()
}

// What suggests that the document is elsewhere, and isn't the rival that has taken `path`.
fn Trail.sign_against(self, path: Str, source: Source) -> Elsewhere {
  if @whereabouts is :at(now) and now != path { return :last_seen_at(now) }

  // It may have made way for the draft by moving to another disk, which looks like a deletion.
  if source is :draft(draft) and @was_awaited_by(draft, path) { :somewhere } else { :no_sign }
}

fn Trail.pass_to(edit self, path: Str, standing: Standing) {
  @rewrite(standing)
  @whereabouts = :at(path)
  @vacated = []
}

// Whether the draft was there already when the document left `path`.
fn Trail.was_awaited_by(self, draft: NewFile, path: Str) -> Bool {
  @vacated.last() == path and draft.made_in_turn < @vacated_in_turn
}

// An editor writes its draft before it moves the document away, whatever it calls the backup. But
// the next scan may be waiting too, while staff file the last.
fn Trail.role_of_waiting(self, draft: NewFile, path: Str, renamed: Heard) -> Role {
  spec waited = renamed.at - draft.last_write.at
  claim result is :successor(:saved | :heard_late) | :rival
  claim if result is :successor(:saved) and draft.last_write.lag >= 0s {
    may_have_been_saved(self, path, waited, 0s)
  }

  claim (result is not :rival) == may_have_been_saved(self, path, waited, renamed.lag)

  last = @whereabouts.last_path()
  if names.is_scratch(last) and names.name_of(last) != names.name_of(path) {
    return :successor(:saved)
  }

  has_stayed = @whereabouts is not :moved_out(_) and names.folder_of(last) == names.folder_of(path)
  age = draft.age_at(renamed.at)
  least_age = if @whereabouts is :deleted(_) { age - renamed.lag } else { age }
  if not has_stayed or least_age > longest_swap { return :rival }

  // If the watcher was behind, only the file's own times can say how long it waited.
  :successor(if age + draft.last_write.lag <= longest_swap { :saved } else { :heard_late })
}

fn Trail.rebase(edit self, from: Str, to: Str) {
  @whereabouts = match @whereabouts {
    :at(path) => :at(names.rebase(path, from, to))
    :deleted(path) => :deleted(names.rebase(path, from, to))
    :moved_out(path) => :moved_out(names.rebase(path, from, to))
  }

  if @elsewhere is :last_seen_at(path) { @elsewhere = :last_seen_at(names.rebase(path, from, to)) }
  @deletions = @deletions.map(one => Deletion { ..one, folder: names.rebase(one.folder, from, to) })
  @vacated = @vacated.map(path => names.rebase(path, from, to))
  @lower(:followed)
}

fn Trail.lose_sight(edit self) {
  @lower(if @standing is :untouched | :followed { :unknown } else { :doubted })
}
