// `relocate`. What may be linked is decided in relocation.stet.
part of commands

// Links each reference below the folder `from` to the same path below `to`, if that's a true copy.
pub fn Catalog.relocate(self, from: Str, to: Path, is_dry_run: Bool) -> u8 {
  // Nothing is reported as linked until it's saved.
  claim before report(reported, linked_word) {
    if is_dry_run {
      linked_word == "would link"
    } else {
      last Catalog.save_relocation returned saved and identical(reported, saved)
    }
  }

  claim before Relocation.plan(route, _, _) {
    last full_path_of(given) returned full
      and given == from
      and last Catalog.folder_at returned folder
      and route == Route { from: full, to: folder }
      and session.catch_up returned _
  }

  claim before Catalog.save_relocation(_, given) {
    last Relocation.plan returned planned and identical(given, planned)
  }

  claim Catalog.save_relocation.calls.size <= if is_dry_run { 0 } else { 1 }
  claim if succeeds { report called }
  claim never uses Stdout except [report]

  route = Route { to: @folder_at(to), from: full_path_of(from) }
  session.catch_up(@collection, @store, none, _ => {})
  var relocation = Relocation.plan(route, @store.load(), @collection)
  if relocation.items.is_empty() {
    fail error.other("there's no reference to relocate below {from}")
  }

  if is_dry_run {
    relocation.recheck(@store.load(), @collection)
  } else {
    relocation = @save_relocation(relocation)

    // The watcher hears first, since whatever reads the report may be slow, or stop halfway.
    _ = tasks.sleep(clock_tick)
    @tell_watcher(none)
  }

  report(relocation, if is_dry_run { "would link" } else { "linked" })
  if relocation.is_complete() { 0 } else { needs_attention }
}

spec fn has_carried_out(relocation: Relocation, earlier: Ledger, saved: Ledger) -> Bool {
  (every reference, item in relocation.items {
    if item.outcome is :linked(_) { earlier.links.has(reference) }
  })
    and every reference, link in earlier.links {
      saved.links.get(reference) is some(later)
        and if relocation.items.get(reference)?.outcome is some(:linked(file)) {
          is_relocated_to(later, file) and is_true_copy(file, link.file, relocation.route)
        } else {
          later == link
        }
    }
}

fn Catalog.save_relocation(self, take relocation: Relocation) -> Relocation {
  // It's all in one save, which changes no other link.
  claim Store.change.calls.size <= 1
  claim if succeeds {
    last Store.load returned earlier
      and last Store.change returned saved
      and has_carried_out(result, earlier, saved)
      and result.route == (old relocation).route
  }

  _ = @store.change((edit ledger) => relocation.carry_out(edit ledger, @collection))
  relocation
}

fn Catalog.folder_at(self, path: Path) -> Text {
  real = io.real_path(path)
  if not @collection.has(real) { fail error.other("{real} isn't in the collection's folders") }
  if io.stat(path)?.kind is not some(:folder) { fail error.other("{real} isn't a folder") }
  real
}

// The path needn't exist, so no symbolic link in it is resolved.
fn full_path_of(path: Str) -> Text {
  if path.starts_with("/") { return names.normalized(path) }
  names.normalized("{io.real_path(".")}/{path}")
}

fn report(relocation: Relocation, linked_word: Str) {
  for reference, item in relocation.items {
    Console.print(wording.outcome_line(reference, item, linked_word))
  }

  io.print_error(wording.outcome_counts(relocation.items, linked_word))
}
