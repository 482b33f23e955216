// The terms that the trails' claims are written in. They say again, from the rules, what the code
// works out, so none of them may be replaced by a call of that code.
part of trails

// No trail is dropped, or changed without being `reported`, and no doubt, write or deletion is
// forgotten.
spec fn are_kept(before: Trails, after: Trails, reported: [Text]) -> Bool {
  every reference, trail in before.index.by_reference {
    after.index.by_reference.get(reference) is some(later)
      and (later == trail or reported.has(reference))
      and Int(later.standing) >= Int(trail.standing)
      and (later.elsewhere is not :no_sign or trail.elsewhere is :no_sign)
      and (later.is_written or not trail.is_written)
      and later.deletions.size >= trail.deletions.size
  }
}

spec fn none_leave_sight(before: Trails, after: Trails) -> Bool {
  every reference, trail in before.index.by_reference {
    if after.index.by_reference.get(reference) is some(later) and later.whereabouts is not :at(_) {
      trail.whereabouts is not :at(_) and later.whereabouts == trail.whereabouts
    }
  }
}

// Each trail that's vouched for has kept to the same file, or gone to a new one by a save or a
// swap.
spec fn is_justified(happening: Happening, before: Trails, after: Trails, heard: Heard) -> Bool {
  every reference, trail in before.index.by_reference {
    if after.index.by_reference.get(reference) is some(later)
        and vouches(later)
        and later.whereabouts is :at(path) {
      (trail.whereabouts is :at(earlier)
          and carries(happening, earlier, path)
          and (later.standing == trail.standing or later.standing is :followed))
        or (later.standing is :saved | :heard_late | :swapped | :imported
          and is_save(happening, path, trail, before, heard))
        or (later.standing is :swapped | :imported
          and is_swap(happening, path, trail, before, heard.at))
    }
  }
}

// If the happening renames a draft that may be a trail's save, that trail vouches for it.
spec fn follows_its_draft(
  happening: Happening,
  before: Trails,
  after: Trails,
  heard: Heard,
) -> Bool {
  every reference, trail in before.index.by_reference {
    if trail.standing is not :imported | :unknown | :doubted
        and happening is :moved(from, to)
        and is_its_draft(before, trail, from, to, heard) {
      after.index.by_reference.get(reference) is some(later)
        and vouches(later)
        and later.whereabouts == :at(to)
    }
  }
}

// Whether the watcher would say that the file at the trail's end is the document, or may be.
spec fn vouches(trail: Trail) -> Bool {
  trail.whereabouts is :at(_) and trail.standing is not :unknown | :doubted
}

// Whether the happening leaves at `later` the very file that was at `path`.
spec fn carries(happening: Happening, path: Str, later: Str) -> Bool {
  match happening {
    :created(name) | :arrived(name) | :removed(name) | :left(name) => name != path and later == path
    :written(_) | :touched(_) | :folder_arrived(_) => later == path
    :moved(from, to) => if from == path { later == to } else { to != path and later == path }
    :exchanged(first, second) => if first == path {
      later == second
    } else if second == path {
      later == first
    } else {
      later == path
    }
    :folder_moved(from, to) => later == names.rebase(path, from, to)
    :folder_left(folder) => not names.is_within(path, folder) and later == path
    :lost => false
  }
}

// Whether `from` was seen to be made, has a draft's name, and is no reference's document.
spec fn is_draft(trails: Trails, from: Str, to: Str) -> Bool {
  trails.new_files.by_path.has(from)
    and (names.is_scratch(from) or names.adds_suffix_to(from, to))
    and every _, trail in trails.index.by_reference { trail.whereabouts != :at(from) }
}

// Whether the happening is the last step of a save of the trail's document, which leaves it at
// `path`.
spec fn is_save(
  happening: Happening,
  path: Str,
  trail: Trail,
  trails: Trails,
  heard: Heard,
) -> Bool {
  match happening {
    :created(name) => name == path and is_backed_up(trail, path)
    :moved(from, to) => to == path and is_its_draft(trails, trail, from, to, heard)
    :exchanged(first, second) => (second == path
        and is_its_draft(trails, trail, first, second, heard))
      or (first == path and is_its_draft(trails, trail, second, first, heard))
    else => false
  }
}

// Whether the document has left `path` for a name that its own backup would have.
spec fn is_backed_up(trail: Trail, path: Str) -> Bool {
  trail.vacated.last() == path
    and trail.whereabouts is :at(backup)
    and backup != path
    and names.is_backup_in_any_folder(backup, path)
}

spec fn is_its_draft(trails: Trails, trail: Trail, from: Str, to: Str, heard: Heard) -> Bool {
  is_draft(trails, from, to)
    and trails.new_files.by_path.get(from) is some(draft)
    and fits_save(trail, draft, to, heard)
}

// Whether a draft that takes the name `path` may be the trail's save. If the document has gone on
// to any name but its backup's, the draft has to have been made before it left.
spec fn fits_save(trail: Trail, draft: NewFile, path: Str, heard: Heard) -> Bool {
  trail.whereabouts == :at(path)
    or is_backed_up(trail, path)
    or (trail.vacated.last() == path
      and draft.made_in_turn < trail.vacated_in_turn
      and may_have_been_saved(trail, path, heard.at - draft.last_write.at, heard.lag))
}

// Whether a draft of this age may be the save of a document that has left `path`. The document has
// a backup's or a draft's name, or else it's in the same folder or was deleted there, and the draft
// is fresh. After a deletion, it's enough that it may have been `lag` ago.
pub spec fn may_have_been_saved(trail: Trail, path: Str, age: Duration, lag: Duration) -> Bool {
  opaque
  match trail.whereabouts {
    :at(last) => is_renamed_as_scratch(last, path) or (shares_folder(last, path) and age <= 2s)
    :deleted(last) =>
      is_renamed_as_scratch(last, path) or (shares_folder(last, path) and age - lag <= 2s)
    :moved_out(last) => is_renamed_as_scratch(last, path)
  }
}

spec fn is_renamed_as_scratch(last: Str, path: Str) -> Bool {
  names.is_scratch(last) and names.name_of(last) != names.name_of(path)
}

spec fn shares_folder(path: Str, other: Str) -> Bool {
  names.folder_of(path) == names.folder_of(other)
}

// Whether it gives the document's name to a file from outside, or to one that has just been
// written.
spec fn is_swap(
  happening: Happening,
  path: Str,
  trail: Trail,
  trails: Trails,
  now: MonotonicTime,
) -> Bool {
  (trail.whereabouts == :at(path) or is_backed_up(trail, path)) and match happening {
    :arrived(name) => name == path
    :moved(from, to) => to == path
      and trails.new_files.by_path.get(from) is some(file)
      and now - file.last_write.at <= 2s
    else => false
  }
}

// Whether a file that takes the name `path` is the document's successor just when it may be.
pub spec fn is_fitting_role(
  role: Role,
  trail: Trail,
  path: Str,
  source: Source,
  heard: Heard,
) -> Bool {
  is_expected = trail.whereabouts == :at(path) or is_backed_up(trail, path)
  match source {
    _ if trail.standing is :unknown => role is not :successor(_)
    :created if is_backed_up(trail, path) => role is :successor(:saved)
    :draft(_) if is_expected => role is :successor(:saved)
    :draft(draft) if fits_save(trail, draft, path, heard) =>
      role is :successor(:saved | :heard_late)
    :recent | :outside if is_expected => role is :successor(:swapped | :imported)
    else => role is not :successor(_)
  }
}
