// `review`, which puts the open questions to the registrar, and `choose` and `pick`, which answer
// one.
part of commands

// Prints each reference that has no certain place, with the files to choose from.
pub fn Catalog.review(self) -> u8 {
  // Offers are given numbers only once they've been saved, in that order.
  claim before wording.question(reference, link, _, is_numbered) {
    if is_numbered and link.status is :in_doubt(_, offers) {
      last Store.save_numbering(_, saved) returned _
        and saved.questions.get(reference) == Question { history_size: link.history.size, offers }
    }
  }

  links = @up_to_date_links()
  is_numbered = @number_offers(links)
  var exit_code: u8 = 0
  for reference, link in links {
    state = @state_of(link)
    if not state.needs_attention { continue }
    Console.print(wording.question(reference, link, state, is_numbered))
    exit_code = needs_attention
  }

  exit_code
}

// Returns whether the numbers may be printed. One that wasn't saved would be taken for the same
// number in an earlier review.
fn Catalog.number_offers(self, links: Map<Text, Link>) -> Bool {
  numbering = Numbering.of(links)
  if numbering.questions.is_empty() { return true }
  @store.save_numbering(numbering) catch e {
    Log.line("catalog: the offers have no numbers, since those couldn't be saved: {e}")
    return false
  }

  true
}

pub fn Catalog.choose(self, reference: Reference, path: Path) {
  claim before Catalog.acknowledge(_, _, _) { is_saved(reference, path) }
  claim if succeeds { Catalog.acknowledge called }
  claim never uses Stdout except [Catalog.acknowledge]

  file = @read_file(io.real_path(path))
  _ = @store.change((edit ledger) => {
    link = link_in(ledger, reference)
    if is_tied_to(link, file) { return }
    if link.doubt() is none { fail error.other("{reference} isn't in doubt") }
    if not is_on_offer(file, link) {
      fail error.other("{file.path} wasn't offered; review again, or use link --replace")
    }

    ledger.link(reference, file, Clock.now())
  })

  @acknowledge(reference, "{reference}\t{wording.shown(file.path)}")
}

// Whether the ledger that was last saved answers the reference's open question with `file` and its
// contents, and has every other reference as it was.
spec fn is_answered(reference: Str, question: Question, file: Sighting) -> Bool {
  last Store.load returned earlier
    and earlier.links.get(reference) is some(asked)
    and asked.status is :in_doubt(_, _)
    and asked.history.size == question.history_size
    and last Store.change returned saved
    and has_link(saved, reference, file)
    and saved.links[reference].file.is_same_file(file)
    and saved.links[reference].file.fingerprint.whole == file.fingerprint.whole
    and saved.links[reference].file.stamp.size == file.stamp.size
    and every other: Text {
      other == reference or saved.links.get(other) == earlier.links.get(other)
    }
}

// The number means the file that `review` last printed it for, whatever the offers' order is now.
pub fn Catalog.pick(self, reference: Reference, number: OfferNumber) {
  claim before Catalog.acknowledge(_, _, _) {
    last Store.load_numbering returned numbering
      and numbering.questions.get(reference) is some(reviewed)
      and number.to_int() is some(n)
      and 1 <= n <= reviewed.offers.size
      and is_answered(reference, reviewed, reviewed.offers[n - 1])
  }

  claim if succeeds { Catalog.acknowledge called }
  claim never uses Stdout except [Catalog.acknowledge]

  // A refusal prints nothing and saves nothing. Only the disk can fail it once a save has begun.
  claim if fails {
    Catalog.acknowledge never called and (io.save never called or io.save failed _)
  }

  question = copy @store.load_numbering().questions.get(reference)
  offer = question?.offer(number)

  // The file is read before the ledger is locked, and the ledger has the first say in a refusal.
  found = if offer is some(shown) { @read_offer(shown.path) } else { none }
  saved = @store.change((edit ledger) => {
    link = link_in(ledger, reference)
    if link.doubt() is none { fail error.other("{reference} isn't in doubt") }
    if question?.history_size != link.history.size {
      fail error.other("the offers for {reference} have no numbers yet; run review")
    }

    shown = offer else fail error.other("{reference} had no offer {number} in the last review")
    file = found else fail error.other("{shown.path} is gone; review again")
    is_as_shown = file.is_same_file(shown) and file.has_contents_of(shown) and @is_unwritten(file)
    if not (is_as_shown and is_on_offer(file, link)) {
      fail error.other("offer {number} has changed since the last review; review again")
    }

    ledger.link(reference, file, Clock.now())
  })

  @acknowledge(reference, "{reference}\t{wording.shown(saved.links[reference].file.path)}")
}

// A change of mode spoils a read too, so it gets a second try.
fn Catalog.read_offer(self, path: Str) -> Sighting? {
  for _ in 0..2 {
    return @collection.open(path)?.read() catch io.Error { reason: :changed, .. } { continue }
  }

  fail error.other("{path} is being changed; review again")
}

// Whether the file is still as it was read, but for its mode.
fn Catalog.is_unwritten(self, file: Sighting) -> Bool {
  @collection.open(file.path) is some(opened)
    and Stamp { ..opened.stamp, changed: file.stamp.changed } == file.stamp
}

fn is_on_offer(file: Sighting, link: Link) -> Bool {
  link.status is :in_doubt(_, offers) and offers.any(offer => is_same_at_same_path(file, offer))
}
