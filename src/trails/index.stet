// Keeps the trails by reference and by name, so that a happening finds its own at once.
import ../names
import ./trail { Trail }

pub type Index {
  pub readonly by_reference: Map<Text, Trail> = Map(),
  references_by_name: Map<Text, Set<Text>> = Map(),
}
  // A trail can be found by each of its names, so it hears of all that happens to them.
  claim every reference, trail in @by_reference {
    every name: Text {
      if has_name(trail, name) { is_filed(@references_by_name, name, reference) }
    }
  }

spec fn is_filed(index: Map<Text, Set<Text>>, name: Str, reference: Str) -> Bool {
  index.get(name) is some(named) and named.has(reference)
}

spec fn has_name(trail: Trail, name: Str) -> Bool {
  trail.whereabouts == :at(name) or trail.vacated.has(name)
}

pub fn Index.new() -> Index { Index {} }

// Whether some document has this name, or has left it.
pub fn Index.knows(self, path: Str) -> Bool { @references_by_name.has(path) }

pub fn Index.has_document_at(self, path: Str) -> Bool {
  @named(path).any(reference => @by_reference[reference].is_at(path))
}

// Returns the references whose documents have this name, or have left it.
pub fn Index.named(self, path: Str) -> List<Text> {
  claim every reference, trail in @by_reference {
    if has_name(trail, path) { result.has(reference) }
  }

  @references_by_name.get(path)?.keys() else []
}

pub fn Index.change_named(edit self, path: Str, change: fn(edit Trail)) -> List<Text> {
  @change(@named(path), change)
}

pub fn Index.change_within(edit self, folder: Str, change: fn(edit Trail)) -> List<Text> {
  claim every reference, trail in old @by_reference {
    @by_reference.get(reference) is some(later)
      and (if result.has(reference) {
        changed(trail, change) returns _ and later == changed(trail, change)
      } else {
        later == trail
      })
      and if trail.whereabouts is :at(path) and names.is_within(path, folder) {
        result.has(reference)
      }
  }

  var references = List<Text>()
  for name, named in @references_by_name {
    invariant every done, its in @references_by_name {
      if not _rest.has(done) and names.is_within(done, folder) {
        every reference in its { references.has(reference) }
      }
    }

    if names.is_within(name, folder) { references.append(named.keys()) }
  }

  prove every reference, trail in @by_reference {
    if trail.whereabouts is :at(path) and names.is_within(path, folder) {
      has_name(trail, path)
        and is_filed(@references_by_name, path, reference)
        and references.has(reference)
    }
  }

  @change(references, change)
}

// Changes each of the trails once, and returns their references.
pub fn Index.change(edit self, take references: List<Text>, change: fn(edit Trail)) -> List<Text> {
  claim every reference: Text { result.has(reference) == (old references).has(reference) }
  claim every reference, trail in old @by_reference {
    @by_reference.get(reference) is some(later)
      and if result.has(reference) {
        changed(trail, change) returns _ and later == changed(trail, change)
      } else {
        later == trail
      }
  }

  references.sort()
  references.dedup()
  prove every j in 0..references.size {
    every i in 0..j { references[i] != references[j] }
  }

  for at, reference in references {
    invariant every other, earlier in old @by_reference {
      @by_reference.get(other) is some(later)
        and if references[..at].has(other) {
          changed(earlier, change) returns _ and later == changed(earlier, change)
        } else {
          later == earlier
        }
    }

    trail = @take_out(reference) else panic("only a reference with a trail is indexed")
    @put(reference, changed(trail, change))
  }

  references
}

fn changed(take trail: Trail, change: fn(edit Trail)) -> Trail {
  change(edit trail)
  trail
}

pub fn Index.put(edit self, reference: Str, take trail: Trail) {
  claim @by_reference.get(reference) == old trail
  claim every other: Text {
    other == reference or @by_reference.get(other) == (old @by_reference).get(other)
  }

  @remove(reference)
  trail_names = trail.names()
  for at, name in trail_names {
    invariant every other, kept in @by_reference {
      every its: Text {
        if has_name(kept, its) { is_filed(@references_by_name, its, other) }
      }
    }

    invariant every done in trail_names[..at] { is_filed(@references_by_name, done, reference) }

    @references_by_name.get_or_insert(name, Set()).add(reference)
  }

  @by_reference[reference] = trail
}

pub fn Index.remove(edit self, reference: Str) { _ = @take_out(reference) }

fn Index.take_out(edit self, reference: Str) -> Trail? {
  claim result == (old @by_reference).get(reference) and not @by_reference.has(reference)
  claim every other: Text {
    other == reference or @by_reference.get(other) == (old @by_reference).get(other)
  }

  trail = try @by_reference.swap_remove(reference)
  for name in trail.names() {
    edit named = @references_by_name.get(name) else continue
    _ = named.swap_remove(reference)
    if named.is_empty() { _ = @references_by_name.swap_remove(name) }
  }

  trail
}
