// Follows documents through what the watcher reports, and tells a save from a rename.
part trails/terms

import ./matching { Witness, longest_save, longest_swap }
import ./names
import ./trails/trail { Deletion, Trail }
import ./watcher { Happening, Heard }

// The file at `path` is the saved document, unless one of the deletions was really a move.
pub data UncheckedSave { path: Text, deletions: List<Deletion> }

// Where a file came from when it took a name.
pub type Source =
  | created         // It was made under that name.
  | draft(NewFile)  // It was just made, under a name such as editors use.
  | recent          // It was just made, under some other name.
  | suspect         // It's named like a draft, but wasn't seen to be made just now.
  | outside
  | existing

// A file that was seen to be made. It's a draft if it has a draft's name.
pub data NewFile { made_in_turn: Int, last_write: Heard }

pub fn NewFile.age_at(self, now: MonotonicTime) -> Duration { now - @last_write.at }

pub type Trails {
  by_reference: Map<Text, Trail> = Map(),
  references_by_name: Map<Text, Set<Text>> = Map(),
  new_files: Map<Text, NewFile> = Map(),
  // The scratch name that an ordinary file last took, as when names are swapped.
  parked: Text? = none,
  turn: Int = 0,                   // Counts the happenings, to tell which of two came first.
  first_fresh_draft: Int? = none,  // The turn of the oldest draft that had just been written.
}
  // A trail can be found by each of its names, so it hears of all that happens to them.
  claim every reference, trail in @by_reference {
    every name: Text {
      if has_name(trail, name) { is_filed(@references_by_name, name, reference) }
    }
  }

spec fn is_filed(index: Map<Text, Set<Text>>, name: Str, reference: Str) -> Bool {
  index.get(name) is some(named) and named.has(reference)
}

spec fn has_name(trail: Trail, name: Str) -> Bool {
  trail.whereabouts == :at(name) or trail.vacated.has(name)
}

pub fn Trails.new() -> Trails { Trails {} }

// Starts a trail. The reference's file has to be at `path`, with nothing about it left to report.
pub fn Trails.begin(edit self, reference: Str, path: Str) { @put(reference, Trail.new(path)) }

pub fn Trails.end(edit self, reference: Str) { _ = @take_out(reference) }

pub fn Trails.has(self, reference: Str) -> Bool { @by_reference.has(reference) }

// Whether the watcher saw the document written to.
pub fn Trails.is_written(self, reference: Str) -> Bool {
  @by_reference.get(reference)?.is_written else false
}

pub fn Trails.witness(self, reference: Str) -> Witness {
  claim (result.path() is not none)
    == (@by_reference.get(reference) is some(trail)
      and vouches(trail)
      and trail.standing is not :untouched
      and (trail.standing is :followed or trail.deletions.is_empty()))
  claim if @by_reference.get(reference) is some(trail) {
    match result {
      :followed(path) => trail.whereabouts == :at(path) and trail.standing is :followed
      :saved(path) => trail.whereabouts == :at(path) and trail.standing is :saved
      :swapped(path) =>
        trail.whereabouts == :at(path) and trail.standing is :heard_late | :swapped | :imported
      :nothing => trail.standing is :untouched | :followed | :unknown
      :name_taken => trail.standing is not :untouched | :followed and trail.elsewhere is :no_sign
      :displaced(_) =>
        trail.standing is not :untouched | :followed and trail.elsewhere is not :no_sign
    }
  }

  @by_reference.get(reference)?.witness() else :nothing
}

// Whether the document was deleted under its own name, and nothing has taken that since.
pub fn Trails.is_deleted(self, reference: Str) -> Bool {
  trail = @by_reference.get(reference) else return false
  trail.whereabouts is :deleted(path) and trail.vacated.last() == path
}

pub fn Trails.is_doubted(self, reference: Str) -> Bool {
  @by_reference.get(reference)?.standing == :doubted
}

pub fn Trails.first_deletion(self, reference: Str) -> Deletion? {
  (try @by_reference.get(reference)).deletions.first()
}

// Returns the save that the watcher won't vouch for until it's confirmed.
pub fn Trails.unchecked_save(self, reference: Str) -> UncheckedSave? {
  trail = try @by_reference.get(reference)
  if trail.deletions.is_empty() or trail.standing is :unknown | :doubted { return none }
  UncheckedSave { path: try trail.path(), deletions: trail.deletions }
}

pub fn Trails.confirm_save(edit self, reference: Str) {
  _ = @change([reference], (edit trail) => trail.clear_deletions())
}

// The document may have gone to another disk, and `destination` is where, if that's known.
pub fn Trails.doubt_save(edit self, reference: Str, destination: Text?) {
  _ = @change([reference], (edit trail) => {
    trail.lower(:doubted)
    trail.suspect(if destination is some(path) { :last_seen_at(path) } else { :somewhere })
  })
}

// Returns the names where more may happen to the document.
pub fn Trails.names_of(self, reference: Str) -> List<Text> {
  @by_reference.get(reference)?.names() else []
}

// Whether an editor seems to be halfway through saving it, as of the last `age_drafts`.
pub fn Trails.may_be_saving(self, reference: Str) -> Bool {
  trail = @by_reference.get(reference) else return false
  has_waiting_draft = @first_fresh_draft is some(turn) and turn < trail.vacated_in_turn
  trail.may_be_backup() or (trail.whereabouts is :deleted(_) and has_waiting_draft)
}

// Forgets the drafts that have been abandoned, and notes which are still fresh.
pub fn Trails.age_drafts(edit self, now: MonotonicTime) {
  @new_files.retain((_, file) => file.age_at(now) <= longest_save)
  @first_fresh_draft = @new_files
    .filter_map((path, file) => {
      if file.age_at(now) <= longest_swap and @has_drafts_name(path) {
        file.made_in_turn
      } else {
        none
      }
    })
    .min()
}

fn Trails.has_drafts_name(self, path: Str) -> Bool {
  names.is_scratch(path) or names.stems_of(path).any(stem => @references_by_name.has(stem))
}

// Returns the references that the happening concerns.
pub fn Trails.note(edit self, happening: Happening, heard: Heard) -> List<Text> {
  claim are_kept(old self, self, result)
  claim is_justified(happening, old self, self, heard)

  // A trail keeps to its file through a rename or a folder's move.
  claim every reference, trail in old @by_reference {
    if vouches(trail)
        and trail.whereabouts is :at(path)
        and @by_reference.get(reference) is some(later) {
      match happening {
        :moved(from, to) if from == path => vouches(later) and later.whereabouts == :at(to)
        :folder_moved(from, to) =>
          vouches(later) and later.whereabouts == :at(names.rebase(path, from, to))
        else => true
      }
    }
  }

  // It goes to the new document when a draft is swapped in or the old one has become its backup.
  claim every reference, trail in old @by_reference {
    if trail.standing is :untouched | :followed | :saved
        and @by_reference.get(reference) is some(later) {
      match happening {
        :moved(_, path)
          if trail.whereabouts == :at(path) and is_save(happening, path, trail, old self, heard) =>
            later.standing is :saved and later.whereabouts == :at(path)
        :created(path) if is_save(happening, path, trail, old self, heard) =>
          later.standing is :saved and later.whereabouts == :at(path)
        else => true
      }
    }
  }

  // Wherever the document has gone, a draft that may be its save is never doubted.
  claim every reference, trail in old @by_reference {
    if trail.standing is not :imported | :unknown | :doubted
        and happening is :moved(from, to)
        and is_its_draft(old self, trail, from, to, heard) {
      @by_reference.get(reference) is some(later)
        and vouches(later)
        and later.whereabouts == :at(to)
    }
  }

  // A document counts as deleted just when it's seen to be.
  claim every reference, trail in old @by_reference {
    if @by_reference.get(reference) is some(later) and later.whereabouts is not :at(_) {
      (later.whereabouts is :deleted(_))
        == if trail.whereabouts is :at(path) {
          happening == :removed(path)
        } else {
          trail.whereabouts is :deleted(_)
        }
    }
  }

  // Every deletion is left to be checked, from as early as it may have been.
  claim every reference, trail in old @by_reference {
    if happening is :removed(path) and trail.whereabouts == :at(path) {
      @by_reference.get(reference)?.deletions.last()?.earliest == heard.at - heard.lag
    }
  }

  // If it's drawn to a doubtful file while the document is elsewhere, that's remembered.
  claim every reference, trail in old @by_reference {
    if trail.standing is :untouched | :followed | :saved | :heard_late | :swapped
        and @by_reference.get(reference) is some(later)
        and later.standing is :doubted {
      match (happening, trail.whereabouts) {
        (:created(name) | :arrived(name), :at(path)) if name != path =>
          later.whereabouts == :at(path) or later.elsewhere is not :no_sign
        (:moved(from, to), :at(path)) if from != path and to != path =>
          later.whereabouts == :at(path) or later.elsewhere is not :no_sign
        else => true
      }
    }
  }

  // So is a document's leaving sight, since it lives on whatever takes its name.
  claim every reference, trail in old @by_reference {
    if happening is :left(path) and trail.whereabouts == :at(path) {
      @by_reference.get(reference) is some(later) and later.elsewhere is not :no_sign
    }
  }

  // A write is never forgotten, since the file's times may not show it.
  claim every reference, trail in old @by_reference {
    if trail.is_written or (happening is :written(path) and trail.whereabouts == :at(path)) {
      @is_written(reference)
    }
  }

  // A file counts as new only if it was seen to be made. Folders' moves are left out.
  claim every name, _ in @new_files {
    happening is :folder_moved(_, _)
      or happening == :created(name)
      or any earlier, _ in old @new_files { carries(happening, earlier, name) }
  }

  @turn += 1
  turn = @turn
  match happening {
    :created(path) => {
      @new_files[path] = NewFile { made_in_turn: turn, last_write: heard }
      @change_named(path, (edit trail) => trail.meet(path, :created, heard))
    }
    :written(path) => {
      if edit @new_files.get(path) is some(file) { file.last_write = heard }
      @change_named(path, (edit trail) => if trail.is_at(path) { trail.note_write() })
    }
    :touched(path) => @change_named(path, (edit trail) => trail.lower(:followed))
    :removed(path) => {
      _ = @new_files.swap_remove(path)
      @change_named(path, (edit trail) => if trail.is_at(path) {
        trail.note_deletion(path, turn, heard)
      })
    }
    :left(path) => {
      _ = @new_files.swap_remove(path)
      @change_named(path, (edit trail) => if trail.is_at(path) { trail.note_move_out(path, turn) })
    }
    :arrived(path) => {
      _ = @new_files.swap_remove(path)
      @change_named(path, (edit trail) => trail.meet(path, :outside, heard))
    }
    :moved(from, to) => @move(from, to, heard)
    :exchanged(first, second) => @exchange(first, second, heard)
    :folder_moved(from, to) => {
      @rebase_new_files(from, to)
      @change_within(from, (edit trail) => trail.rebase(from, to))
    }
    :folder_left(path) => {
      @new_files.retain((name, _) => not names.is_within(name, path))
      @change_within(path, (edit trail) => trail.lose_sight())
    }
    :folder_arrived(_) => []
    :lost => panic("the trails are dropped when events are lost")
  }
}

fn Trails.move(edit self, from: Str, to: Str, heard: Heard) -> List<Text> {
  claim are_kept(old self, self, result)
  claim is_justified(:moved(from, to), old self, self, heard) by {
    // These steps take the trails that stay with their files, and then those that don't.
    prove every reference, trail in old @by_reference {
      if @by_reference.get(reference) is some(later) and vouches(later) {
        if trail.whereabouts == :at(from) {
          later.whereabouts == :at(to)
            and (later.standing == trail.standing or later.standing is :followed)
        } else {
          later.whereabouts == :at(to)
            or (later.whereabouts == trail.whereabouts and later.standing == trail.standing)
        }
      }
    }

    prove every reference, trail in old @by_reference {
      if @by_reference.get(reference) is some(later)
          and vouches(later)
          and later.whereabouts == :at(to)
          and trail.whereabouts != :at(from) {
        if is_draft(old self, from, to) {
          later.standing is :saved | :heard_late | :swapped | :imported
            and is_its_draft(old self, trail, from, to, heard)
        } else {
          later.standing is :swapped | :imported
            and is_swap(:moved(from, to), to, trail, old self, heard.at)
        }
      }
    }
  }

  claim none_leave_sight(old self, self)
  claim every name, _ in @new_files {
    if name == to {
      (old @new_files).has(from)
    } else {
      name != from and (old @new_files).has(name)
    }
  }

  (source, turn) = (@source_of(from, to, heard.at), @turn)
  _ = @new_files.swap_remove(to)
  if @new_files.swap_remove(from) is some(file) and source is :draft(_) and names.is_scratch(to) {
    @new_files[to] = file
  }

  if @parked == from { @parked = none }
  if source is :existing | :recent and names.is_scratch(to) { @parked = to }

  @change(@named(from) + @named(to), (edit trail) => {
    if trail.is_at(from) { return trail.note_rename(to, turn) }

    // A trail that has lost its document can't tell a harmless rename at one of its names.
    if trail.standing is :unknown { trail.lower(:doubted) }
    trail.meet(to, source, heard)
  })
}

// Exchanging a draft with a document saves it. With any other new file it might, and an exchange of
// two old ones may really be a rename that was undone, so it's left for a search to sort out.
fn Trails.exchange(edit self, first: Str, second: Str, heard: Heard) -> List<Text> {
  claim are_kept(old self, self, result)
  claim is_justified(:exchanged(first, second), old self, self, heard) by {
    prove if not is_draft(old self, first, second) and not is_draft(old self, second, first) {
      every reference, trail in old @by_reference {
        if @by_reference.get(reference) is some(later) and vouches(later) {
          later == trail and trail.whereabouts != :at(first) and trail.whereabouts != :at(second)
        }
      }
    }
  }

  claim none_leave_sight(old self, self)
  claim every name, _ in @new_files {
    (old @new_files).has(if name == first { second } else if name == second { first } else { name })
  }

  (forward, back, turn) =
    (@source_of(first, second, heard.at), @source_of(second, first, heard.at), @turn)
  if forward is :draft(_) { return @move(first, second, heard) }
  if back is :draft(_) { return @move(second, first, heard) }
  _ = @new_files.swap_remove(first)
  _ = @new_files.swap_remove(second)
  @change(@named(first) + @named(second), (edit trail) => {
    if trail.is_at(first) {
      trail.note_rename(second, turn)
    } else if trail.is_at(second) {
      trail.note_rename(first, turn)
    }

    trail.suspect(:somewhere)
    if forward is :recent or back is :recent { trail.lower(:doubted) } else { trail.lose_sight() }
  })
}

fn Trails.source_of(self, from: Str, to: Str, now: MonotonicTime) -> Source {
  claim (result is :draft(_)) == is_draft(self, from, to)
  claim if result is :draft(draft) { @new_files.get(from) == draft }

  if @named(from).any(reference => @by_reference[reference].is_at(from)) { return :existing }
  if @new_files.get(from) is some(file) {
    if names.is_scratch(from) or names.adds_suffix_to(from, to) { return :draft(file) }
    if file.age_at(now) <= longest_swap { return :recent }
  }

  if names.is_suspected_draft_of(from, to) and @parked != from { :suspect } else { :existing }
}

fn Trails.rebase_new_files(edit self, from: Str, to: Str) {
  for name in @new_files.keys().filter(name => names.is_within(name, from)) {
    @new_files[names.rebase(name, from, to)] =
      @new_files.swap_remove(name) else panic("it's listed")
  }
}

fn Trails.named(self, path: Str) -> List<Text> { @references_by_name.get(path)?.keys() else [] }

fn Trails.change_named(edit self, path: Str, change: fn(edit Trail)) -> List<Text> {
  @change(@named(path), change)
}

fn Trails.change_within(edit self, folder: Str, change: fn(edit Trail)) -> List<Text> {
  claim every reference, trail in old @by_reference {
    @by_reference.get(reference) is some(later)
      and (if result.has(reference) {
        changed(trail, change) returns _ and later == changed(trail, change)
      } else {
        later == trail
      })
      and if trail.whereabouts is :at(path) and names.is_within(path, folder) {
        result.has(reference)
      }
  }

  var references = List<Text>()
  for name, named in @references_by_name {
    invariant every done, its in @references_by_name {
      if not _rest.has(done) and names.is_within(done, folder) {
        every reference in its { references.has(reference) }
      }
    }

    if names.is_within(name, folder) { references.append(named.keys()) }
  }

  prove every reference, trail in @by_reference {
    if trail.whereabouts is :at(path) and names.is_within(path, folder) {
      has_name(trail, path)
        and is_filed(@references_by_name, path, reference)
        and references.has(reference)
    }
  }

  @change(references, change)
}

fn Trails.change(edit self, take references: List<Text>, change: fn(edit Trail)) -> List<Text> {
  claim every reference: Text { result.has(reference) == (old references).has(reference) }
  claim every reference, trail in old @by_reference {
    @by_reference.get(reference) is some(later)
      and if result.has(reference) {
        changed(trail, change) returns _ and later == changed(trail, change)
      } else {
        later == trail
      }
  }

  references.sort()
  references.dedup()
  prove every j in 0..references.size {
    every i in 0..j { references[i] != references[j] }
  }

  for at, reference in references {
    invariant every other, earlier in old @by_reference {
      @by_reference.get(other) is some(later)
        and if references[..at].has(other) {
          changed(earlier, change) returns _ and later == changed(earlier, change)
        } else {
          later == earlier
        }
    }

    trail = @take_out(reference) else panic("only a reference with a trail is indexed")
    @put(reference, changed(trail, change))
  }

  references
}

fn changed(take trail: Trail, change: fn(edit Trail)) -> Trail {
  change(edit trail)
  trail
}

fn Trails.put(edit self, reference: Str, take trail: Trail) {
  claim @by_reference.get(reference) == old trail
  claim every other: Text {
    other == reference or @by_reference.get(other) == (old @by_reference).get(other)
  }

  @end(reference)
  trail_names = trail.names()
  for at, name in trail_names {
    invariant every other, kept in @by_reference {
      every its: Text {
        if has_name(kept, its) { is_filed(@references_by_name, its, other) }
      }
    }

    invariant every done in trail_names[..at] { is_filed(@references_by_name, done, reference) }

    @references_by_name.get_or_insert(name, Set()).add(reference)
  }

  @by_reference[reference] = trail
}

fn Trails.take_out(edit self, reference: Str) -> Trail? {
  claim result == (old @by_reference).get(reference) and not @by_reference.has(reference)
  claim every other: Text {
    other == reference or @by_reference.get(other) == (old @by_reference).get(other)
  }

  trail = try @by_reference.swap_remove(reference)
  for name in trail.names() {
    edit named = @references_by_name.get(name) else continue
    _ = named.swap_remove(reference)
    if named.is_empty() { _ = @references_by_name.swap_remove(name) }
  }

  trail
}
