// Follows documents through what the watcher reports, and tells a save from a rename. This file
// passes each happening to the trails and the new files that it concerns, which are in trails/.
part trails/terms

import ./matching { Witness }
import ./names
import ./trails/index { Index }
import ./trails/new_files { NewFile, NewFiles, Source }
import ./trails/trail { Elsewhere, Role, Trail }
import ./watcher { Happening, Heard }

pub type Trails {
  index: Index = Index.new(),
  new_files: NewFiles = NewFiles.new(),
  turn: Int = 0,  // Counts the happenings, to tell which of two came first.
}

pub fn Trails.new() -> Trails { Trails {} }

// Starts a trail. The reference's file has to be at `path`, with nothing about it left to report.
pub fn Trails.begin(edit self, reference: Str, path: Str) { @index.put(reference, Trail.new(path)) }

pub fn Trails.end(edit self, reference: Str) { @index.remove(reference) }

pub fn Trails.has(self, reference: Str) -> Bool { @index.by_reference.has(reference) }

pub fn Trails.get(self, reference: Str) -> read Trail? { @index.by_reference.get(reference) }

// Whether the watcher saw the document written to.
pub fn Trails.is_written(self, reference: Str) -> Bool {
  @index.by_reference.get(reference)?.is_written else false
}

pub fn Trails.witness(self, reference: Str) -> Witness {
  claim (result.path() is not none)
    == (@index.by_reference.get(reference) is some(trail)
      and vouches(trail)
      and trail.standing is not :untouched
      and (trail.standing is :followed or trail.deletions.is_empty()))
  claim if @index.by_reference.get(reference) is some(trail) {
    match result {
      :followed(path) => trail.whereabouts == :at(path) and trail.standing is :followed
      :saved(path) => trail.whereabouts == :at(path) and trail.standing is :saved
      :swapped(path) =>
        trail.whereabouts == :at(path) and trail.standing is :heard_late | :swapped | :imported
      :nothing => trail.standing is :untouched | :followed | :unknown
      :name_taken => trail.standing is not :untouched | :followed and trail.elsewhere is :no_sign
      :displaced(_) =>
        trail.standing is not :untouched | :followed and trail.elsewhere is not :no_sign
    }
  }

  @index.by_reference.get(reference)?.witness() else :nothing
}

// Takes in what a search has found out about the trail's deletions.
pub fn Trails.resolve_deletions(edit self, reference: Str, elsewhere: Elsewhere) {
  _ = @index.change([reference], (edit trail) => trail.resolve_deletions(elsewhere))
}

pub fn Trails.forget_abandoned_drafts(edit self, now: MonotonicTime) {
  @new_files.forget_abandoned(now)
}

// Returns the turn in which the oldest draft that's still fresh was made.
pub fn Trails.oldest_fresh_draft(self, now: MonotonicTime) -> Int? {
  @new_files.by_path
    .filter_map((path, file) => {
      if file.is_fresh_at(now) and @has_drafts_name(path) { file.made_in_turn } else { none }
    })
    .min()
}

fn Trails.has_drafts_name(self, path: Str) -> Bool {
  names.is_scratch(path) or names.stems_of(path).any(stem => @index.knows(stem))
}

// Returns the references that the happening concerns.
pub fn Trails.note(edit self, happening: Happening, heard: Heard) -> List<Text> {
  claim are_kept(old self, self, result)
  claim is_justified(happening, old self, self, heard)

  // A trail keeps to its file through a rename or a folder's move.
  claim every reference, trail in old @index.by_reference {
    if vouches(trail)
        and trail.whereabouts is :at(path)
        and @index.by_reference.get(reference) is some(later) {
      match happening {
        :moved(from, to) if from == path => vouches(later) and later.whereabouts == :at(to)
        :folder_moved(from, to) =>
          vouches(later) and later.whereabouts == :at(names.rebase(path, from, to))
        else => true
      }
    }
  }

  // It goes to the new document when a draft is swapped in or the old one has become its backup.
  claim every reference, trail in old @index.by_reference {
    if trail.standing is :untouched | :followed | :saved
        and @index.by_reference.get(reference) is some(later) {
      match happening {
        :moved(_, path)
          if trail.whereabouts == :at(path) and is_save(happening, path, trail, old self, heard) =>
            later.standing is :saved and later.whereabouts == :at(path)
        :created(path) if is_save(happening, path, trail, old self, heard) =>
          later.standing is :saved and later.whereabouts == :at(path)
        else => true
      }
    }
  }

  // Wherever the document has gone, a draft that may be its save is never doubted.
  claim follows_its_draft(happening, old self, self, heard)

  // A document counts as deleted just when it's seen to be.
  claim every reference, trail in old @index.by_reference {
    if @index.by_reference.get(reference) is some(later) and later.whereabouts is not :at(_) {
      (later.whereabouts is :deleted(_))
        == if trail.whereabouts is :at(path) {
          happening == :removed(path)
        } else {
          trail.whereabouts is :deleted(_)
        }
    }
  }

  // Every deletion is left to be checked, from as early as it may have been.
  claim every reference, trail in old @index.by_reference {
    if happening is :removed(path) and trail.whereabouts == :at(path) {
      @index.by_reference.get(reference)?.deletions.last()?.earliest == heard.at - heard.lag
    }
  }

  // If it's drawn to a doubtful file while the document is elsewhere, that's remembered.
  claim every reference, trail in old @index.by_reference {
    if trail.standing is :untouched | :followed | :saved | :heard_late | :swapped
        and @index.by_reference.get(reference) is some(later)
        and later.standing is :doubted {
      match (happening, trail.whereabouts) {
        (:created(name) | :arrived(name), :at(path)) if name != path =>
          later.whereabouts == :at(path) or later.elsewhere is not :no_sign
        (:moved(from, to), :at(path)) if from != path and to != path =>
          later.whereabouts == :at(path) or later.elsewhere is not :no_sign
        else => true
      }
    }
  }

  // So is a document's leaving sight, since it lives on whatever takes its name.
  claim every reference, trail in old @index.by_reference {
    if happening is :left(path) and trail.whereabouts == :at(path) {
      @index.by_reference.get(reference) is some(later) and later.elsewhere is not :no_sign
    }
  }

  // A write is never forgotten, since the file's times may not show it.
  claim every reference, trail in old @index.by_reference {
    if trail.is_written or (happening is :written(path) and trail.whereabouts == :at(path)) {
      @is_written(reference)
    }
  }

  // A file counts as new only if it was seen to be made. Folders' moves are left out.
  claim every name, _ in @new_files.by_path {
    happening is :folder_moved(_, _)
      or happening == :created(name)
      or any earlier, _ in old @new_files.by_path { carries(happening, earlier, name) }
  }

  @turn += 1
  turn = @turn
  match happening {
    :created(path) => {
      @new_files.note_creation(path, turn, heard)
      @index.change_named(path, (edit trail) => trail.meet(path, :created, heard))
    }
    :written(path) => {
      @new_files.note_write(path, heard)
      @index.change_named(path, (edit trail) => if trail.is_at(path) { trail.note_write() })
    }
    :touched(path) => @index.change_named(path, (edit trail) => trail.lower(:followed))
    :removed(path) => {
      @new_files.forget(path)
      @index.change_named(path, (edit trail) => if trail.is_at(path) {
        trail.note_deletion(path, turn, heard)
      })
    }
    :left(path) => {
      @new_files.forget(path)
      @index.change_named(path, (edit trail) => if trail.is_at(path) {
        trail.note_move_out(path, turn)
      })
    }
    :arrived(path) => {
      @new_files.forget(path)
      @index.change_named(path, (edit trail) => trail.meet(path, :outside, heard))
    }
    :moved(from, to) => @move(from, to, heard)
    :exchanged(first, second) => @exchange(first, second, heard)
    :folder_moved(from, to) => {
      @new_files.rebase(from, to)
      @index.change_within(from, (edit trail) => trail.rebase(from, to))
    }
    :folder_left(path) => {
      @new_files.forget_within(path)
      @index.change_within(path, (edit trail) => trail.lose_sight())
    }
    :folder_arrived(_) => []
    :lost => panic("the trails are dropped when events are lost")
  }
}

fn Trails.move(edit self, from: Str, to: Str, heard: Heard) -> List<Text> {
  claim are_kept(old self, self, result)
  claim is_justified(:moved(from, to), old self, self, heard) by {
    // These steps take the trails that stay with their files, and then those that don't.
    prove every reference, trail in old @index.by_reference {
      if @index.by_reference.get(reference) is some(later) and vouches(later) {
        if trail.whereabouts == :at(from) {
          later.whereabouts == :at(to)
            and (later.standing == trail.standing or later.standing is :followed)
        } else {
          later.whereabouts == :at(to)
            or (later.whereabouts == trail.whereabouts and later.standing == trail.standing)
        }
      }
    }

    prove every reference, trail in old @index.by_reference {
      if @index.by_reference.get(reference) is some(later)
          and vouches(later)
          and later.whereabouts == :at(to)
          and trail.whereabouts != :at(from) {
        if is_draft(old self, from, to) {
          later.standing is :saved | :heard_late | :swapped | :imported
            and is_its_draft(old self, trail, from, to, heard)
        } else {
          later.standing is :swapped | :imported
            and is_swap(:moved(from, to), to, trail, old self, heard.at)
        }
      }
    }
  }

  claim follows_its_draft(:moved(from, to), old self, self, heard)
  claim none_leave_sight(old self, self)
  claim every name, _ in @new_files.by_path {
    if name == to {
      (old @new_files.by_path).has(from)
    } else {
      name != from and (old @new_files.by_path).has(name)
    }
  }

  (source, turn) = (@source_of(from, to, heard.at), @turn)
  @new_files.note_rename(from, to, source)
  @index.change(@index.named(from) + @index.named(to), (edit trail) => {
    if trail.is_at(from) { return trail.note_rename(to, turn) }

    // A trail that has lost its document can't tell a harmless rename at one of its names.
    if trail.standing is :unknown { trail.lower(:doubted) }
    trail.meet(to, source, heard)
  })
}

// Exchanging a draft with a document saves it. With any other new file it might, and an exchange of
// two old ones may really be a rename that was undone, so it's left for a search to sort out.
fn Trails.exchange(edit self, first: Str, second: Str, heard: Heard) -> List<Text> {
  claim are_kept(old self, self, result)
  claim is_justified(:exchanged(first, second), old self, self, heard) by {
    prove if not is_draft(old self, first, second) and not is_draft(old self, second, first) {
      every reference, trail in old @index.by_reference {
        if @index.by_reference.get(reference) is some(later) and vouches(later) {
          later == trail and trail.whereabouts != :at(first) and trail.whereabouts != :at(second)
        }
      }
    }
  }

  claim none_leave_sight(old self, self)
  claim every name, _ in @new_files.by_path {
    (old @new_files.by_path).has(
      if name == first { second } else if name == second { first } else { name }
    )
  }

  (forward, back, turn) =
    (@source_of(first, second, heard.at), @source_of(second, first, heard.at), @turn)
  if forward is :draft(_) { return @move(first, second, heard) }
  if back is :draft(_) { return @move(second, first, heard) }
  @new_files.forget(first)
  @new_files.forget(second)
  @index.change(@index.named(first) + @index.named(second), (edit trail) => {
    if trail.is_at(first) {
      trail.note_rename(second, turn)
    } else if trail.is_at(second) {
      trail.note_rename(first, turn)
    }

    trail.note_sign(:somewhere)
    if forward is :recent or back is :recent { trail.lower(:doubted) } else { trail.lose_sight() }
  })
}

fn Trails.source_of(self, from: Str, to: Str, now: MonotonicTime) -> Source {
  claim (result is :draft(_)) == is_draft(self, from, to)
  claim if result is :draft(draft) { @new_files.by_path.get(from) == draft }
  claim if result is :recent {
    @new_files.by_path.get(from) is some(file) and now - file.last_write.at <= 2s
  }

  if @index.has_document_at(from) { :existing } else { @new_files.source_of(from, to, now) }
}
