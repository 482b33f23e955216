// `where`, `list`, `history`, `scan` and `watch`, which say where the references are.
part of commands

// Prints a path only after checking that the reference's file is there.
pub fn Catalog.locate(self, reference: Reference) -> u8 {
  claim before io.write_stdout(line) {
    last Store.load returned saved
      and saved.links.get(reference) is some(link)
      and link.status is :found
      and last examiner.is_in_place(checked, _) returned true
      and checked == link
      and line == system.raw_name_bytes(link.file.path) + "\n".bytes
  }

  claim never uses Stdout except [io.write_stdout]
  claim if succeeds { (result == 0) == (io.write_stdout returned _) }

  // Nor is a found link's path held back once its file has been seen in place.
  claim if succeeds
      and last Store.load returned saved
      and saved.links.get(reference)?.status is some(:found)
      and last examiner.is_in_place returned true {
    result == 0
  }

  var link = link_in(@store.load(), reference)
  if link.status is not :retired and not examiner.is_in_place(link, @collection) {
    session.catch_up(@collection, @store, reference, _ => {})
    link = link_in(@store.load(), reference)
  }

  state = @state_of(link)
  if state is :found {
    io.write_stdout(concat([system.raw_name_bytes(link.file.path), "\n"]))
    return 0
  }

  io.print_error("{reference} {state.phrase}; it was last at {wording.shown(link.file.path)}")
  needs_attention
}

pub fn Catalog.list(self) {
  for reference, link in @up_to_date_links() {
    Console.print("{reference}\t{@state_of(link).word}\t{wording.shown(link.file.path)}")
  }
}

pub fn Catalog.show_history(self, reference: Reference) {
  for entry in link_in(@store.load(), reference).history {
    Console.print(wording.entry_line(entry))
  }
}

pub fn Catalog.scan(self) -> u8 {
  session.catch_up(@collection, @store, none, print_news)
  unplaced = @store.load().links.count((_, link) => @state_of(link).needs_attention)
  if unplaced == 0 { return 0 }
  io.print_error("{unplaced.with_noun("reference has", "references have")} no certain place")
  needs_attention
}

pub fn Catalog.watch(self) { session.watch(@collection, @store, print_news) }

fn print_news(news: News) {
  Console.print("{news.reference}\t{wording.entry_line(news.entry)}")
}

fn Catalog.up_to_date_links(self) -> Map<Text, Link> {
  session.catch_up(@collection, @store, none, _ => {})
  @store.load().links
}

// A link counts as found only if its file is there at this moment.
fn Catalog.state_of(self, link: Link) -> State {
  match link.status {
    :found => {
      is_there = examiner.is_in_place(link, @collection) catch _ { return :unreadable }
      if is_there { :found } else { :unsettled }
    }
    :missing => :missing
    :in_doubt(_, _) => :in_doubt
    :retired => :retired
  }
}
