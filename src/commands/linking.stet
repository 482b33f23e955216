// `link`, `import` and `retire`, by which the registrar says what a reference is tied to.
part of commands

pub fn Catalog.link(self, reference: Reference, path: Path, may_replace: Bool) {
  claim before Catalog.acknowledge(_, _, _) { is_saved(reference, path) }
  claim if succeeds { Catalog.acknowledge called }
  claim never uses Stdout except [Catalog.acknowledge]

  file = @read_file(io.real_path(path))
  _ = @store.change((edit ledger) => tie(edit ledger, reference, file, may_replace))
  @acknowledge(reference, "{reference}\t{wording.shown(file.path)}")
}

// Links a whole catalog, from lines that have a reference, a tab and a full path. One bad line
// means that none is linked.
pub fn Catalog.import_links(self, may_replace: Bool) {
  claim before Catalog.acknowledge(_, _, _) {
    last Store.change returned saved
      and every Catalog.read_row returned row { has_link(saved, row.0, row.1) }
  }

  claim if succeeds { Catalog.acknowledge called and Catalog.read_row never failed }
  claim never uses Stdout except [Catalog.acknowledge]

  var input = io.stdin(), rows = List<(Reference, Sighting)>(), line_number = 0
  var first_files = Map<Text, Sighting>()
  while input.read_line() is some(line) {
    invariant every Catalog.read_row returned row { rows.has(row) }
    invariant every row in rows {
      if may_replace {
        first_files.get(row.0) is some(first) and shares_path_and_inode(row.1, first)
      }
    }

    line_number += 1
    if line.is_empty() { continue }
    row = @read_row(line) catch e { fail error.other("line {line_number}: {e}") }
    (reference, file) = row

    // With --replace, nothing else would keep a later line from undoing an earlier one.
    if may_replace and not is_same_at_same_path(file, first_files.get_or_insert(reference, file)) {
      fail error.other("line {line_number}: {reference} is given two different files")
    }

    rows.push(row)
  }

  _ = @store.change((edit ledger) => {
    for at, (reference, file) in rows {
      invariant every row in rows[..at] { has_link(ledger, row.0, row.1) }

      tie(edit ledger, reference, file, may_replace)
    }
  })

  @acknowledge(none, "{rows.size.with_noun("link is", "links are")} saved")
}

fn Catalog.read_row(self, line: [u8]) -> (Reference, Sighting) {
  (name, some(path)) =
    line.cut('\t') else fail error.other("expected a reference, a tab and a path")
  text = name.utf8() else fail error.other("the reference isn't UTF-8")
  reference = Reference.of(text) else fail error.other("{text} can't be a reference")
  (reference, @read_file(@collection.name_for(system.decode_file_name(path))))
}

fn tie(edit ledger: Ledger, reference: Reference, file: Sighting, may_replace: Bool) {
  claim if succeeds { has_link(ledger, reference, file) }
  claim keeps_history(old ledger, ledger)
  claim every other: Text {
    other == reference or ledger.links.get(other) == (old ledger).links.get(other)
  }

  // With --replace, her word is for the contents that the file has now.
  claim if may_replace {
    succeeds and ledger.links.get(reference) is some(link) and link.file.has_contents_of(file)
  }

  // Without --replace, only a new or a retired reference is given a file.
  claim if not may_replace
      and (old ledger).links.get(reference) is some(link)
      and link.status is not :retired {
    ledger.links.get(reference) == link
  }

  if ledger.links.get(reference) is some(link) and link.status is not :retired {
    if is_tied_to(link, file) and (file.has_contents_of(link.file) or not may_replace) { return }
    if not may_replace {
      fail error.other("{reference} is linked already; to change its file, use link --replace")
    }
  }

  ledger.link(reference, file, Clock.now())
}

pub fn Catalog.retire(self, reference: Reference) {
  _ = @store.change((edit ledger) => {
    _ = link_in(ledger, reference)
    ledger.retire(reference, Clock.now())
  })

  @acknowledge(reference, "{reference} is retired")
}
