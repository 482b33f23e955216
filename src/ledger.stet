// Every reference, the file that it's tied to, and how it got there.
import bytes { Bytes }
import ./matching { Basis, Doubt, Verdict }
import ./names
import ./sighting { Sighting }

pub type Reference = Text
  where is_reference(it),
    "a reference can't be empty, have control characters, or begin or end with a space"

fn is_reference(text: Str) -> Bool {
  not text.is_empty() and text.trim() == text and not text.chars.any(c => c.is_unsafe_to_print())
}

pub type Status = found | missing | in_doubt(Doubt, offers: List<Sighting>) | retired

pub type Event =
  | linked
  | chosen
  | moved(Basis)
  | moved_with_folder(Basis)
  | edited
  | succeeded(Basis)  // Another inode carries the document on, as after a save.
  | found_again(Basis)
  | went_missing
  | questioned(Doubt)
  | retired
  | relocated

// `at` is when the event was noticed, and `path` is where it left the reference.
pub data Entry { at: Moment, event: Event, path: Text }

// Unless the status is `found`, `file` is where the reference was last certain to be.
pub data Link {
  file: Sighting,
  status: Status,
  history: List<Entry>,
  past_offers: PastOffers = PastOffers {},
}

// What an open question remembers of its earlier offers. `vacated` has those that have left a
// place where a later version may yet be put.
pub data PastOffers { had_other_contents: Bool = false, vacated: List<Sighting> = [] }

// A verdict on a link. `offers` are what the registrar may choose from, if she has to.
pub data Finding { reference: Text, examined: Link, verdict: Verdict, offers: List<Sighting> }

pub type Ledger { pub readonly links: Map<Text, Link> = Map() }
  // No reference is ever dropped, and its history only grows.
  claim every method { keeps_history(old self, self) }

  // A question never forgets that it has offered other contents. Closing one adds to the history.
  claim every method {
    every reference, link in old @links {
      if is_contested(link)
          and @links.get(reference) is some(later)
          and later.history.size == link.history.size {
        is_contested(later)
      }
    }
  }

pub spec fn keeps_history(before: Ledger, after: Ledger) -> Bool {
  every reference, link in before.links {
    after.links.get(reference) is some(later)
      and later.history.size >= link.history.size
      and later.history[..link.history.size] == link.history
  }
}

// Whether the link's open question has offered a file that may be a later version.
pub spec fn is_contested(link: Link) -> Bool {
  link.status is :in_doubt(_, offers)
    and (link.past_offers.had_other_contents or any offer in offers {
      offer.fingerprint.whole != link.file.fingerprint.whole
        or offer.stamp.size != link.file.stamp.size
    })
}

// Whether `link` is what a finding calls for. Only a verdict to follow gives it another file.
pub spec fn bears_out(link: Link, finding: Finding) -> Bool {
  match finding.verdict {
    :follow(file, _) => link.file == file and link.status is :found
    :ask(doubt) =>
      link.file == finding.examined.file and link.status == :in_doubt(doubt, finding.offers)
    :missing => link.file == finding.examined.file and link.status is :missing
  }
}

pub Ledger is Bytes { is_saved = true }

pub fn Ledger.new() -> Ledger { Ledger {} }

pub fn Link.doubt(self) -> Doubt? {
  if @status is :in_doubt(doubt, _) { doubt } else { none }
}

pub fn Link.offers(self) -> [Sighting] {
  if @status is :in_doubt(_, offers) { offers } else { [] }
}

// Returns the link's own file, and any that the registrar is offered for it.
pub fn Link.files(self) -> List<Sighting> { [@file] + @offers() }

// Returns each offer as it was last seen, even if it has gone from there since.
pub fn Link.offer_places(self) -> List<Sighting> { @past_offers.vacated + @offers() }

pub fn Link.has_offered_other_contents(self) -> Bool {
  claim result == is_contested(self)

  @status is :in_doubt(_, offers)
    and (@past_offers.had_other_contents or offers.any(offer => not offer.has_contents_of(@file)))
}

fn Link.set_status(edit self, take status: Status) {
  @past_offers = match status {
    :in_doubt(_, offers) => PastOffers {
      had_other_contents: @has_offered_other_contents(),
      vacated: @places_vacated_for(offers),
    }
    :found | :missing | :retired => PastOffers {}
  }

  @status = status
}

// A place is given up once its file is seen under a new name, unless that may be part of a save.
fn Link.places_vacated_for(self, offers: [Sighting]) -> List<Sighting> {
  earlier = Set.of(@offers().map(offer => copy offer.path))
  @offer_places().filter(place => not offers.any(offer => {
    if offer.path == place.path { return offer.folder == place.folder }
    offer.is_same_file(place)
      and not earlier.has(offer.path)
      and not names.is_suspected_draft_of(offer.path, place.path)
  }))
}

// Records the registrar's own word that `reference` belongs to `file`.
pub fn Ledger.link(edit self, reference: Reference, file: Sighting, now: Moment) {
  claim @links.get(reference) is some(link) and link.file == file and link.status is :found
  claim every other: Text {
    other == reference or @links.get(other) == (old @links).get(other)
  }

  edit link = @links.get_or_insert(reference, Link { file, status: :found, history: [] })
  event: Event = if link.status is :in_doubt(_, _) { :chosen } else { :linked }
  link.file = file
  link.set_status(:found)
  link.note(event, now)
}

pub spec fn is_relocated_to(link: Link, file: Sighting) -> Bool {
  link.file == file
    and link.status is :found
    and link.history.last() is some(entry)
    and entry.event is :relocated
    and entry.path == file.path
}

// Records her word that the reference's folder has been copied, and that `file` is its copy there.
pub fn Ledger.relocate(edit self, reference: Str, file: Sighting, now: Moment) {
  claim @links.get(reference) is some(link) and is_relocated_to(link, file)
  claim every other: Text {
    other == reference or @links.get(other) == (old @links).get(other)
  }

  edit link = @links.get(reference) else panic("only a linked reference is relocated")
  link.file = file
  link.set_status(:found)
  link.note(:relocated, now)
}

// Stops following a reference, and keeps its history.
pub fn Ledger.retire(edit self, reference: Str, now: Moment) {
  claim @links.get(reference) is some(link) and link.status is :retired
  claim every other: Text {
    other == reference or @links.get(other) == (old @links).get(other)
  }

  edit link = @links.get(reference) else panic("only a linked reference is retired")
  if link.status is :retired { return }
  link.set_status(:retired)
  link.note(:retired, now)
}

// Returns the references that differ in `earlier`. One is gone only if the ledger was restored.
pub fn Ledger.changed_since(self, earlier: Ledger) -> List<Text> {
  @links.keys().filter(reference => earlier.links.get(reference) != @links[reference])
    + earlier.links.keys().filter(reference => not @links.has(reference))
}

pub fn Finding.is_news(self) -> Bool {
  claim result == not bears_out(@examined, self)

  match @verdict {
    :follow(file, _) => @examined.status is not :found or file != @examined.file
    :ask(doubt) => @examined.status != :in_doubt(doubt, @offers)
    :missing => @examined.status is not :missing
  }
}

// Returns the file that's followed, if it has new contents. Being empty is nothing to have.
pub fn Finding.edited_file(self) -> read Sighting? {
  :follow(file, _) = @verdict else return none
  is_new = file.fingerprint.whole != @examined.file.fingerprint.whole
  if is_new and file.stamp.size > 0 { file } else { none }
}

// Whether no other of `findings` is about the same reference.
pub spec fn is_only(finding: Finding, findings: [Finding]) -> Bool {
  every other in findings { other.reference != finding.reference or other == finding }
}

pub fn Ledger.apply_all(edit self, findings: [Finding], now: Moment) {
  claim every reference, link in old @links {
    if every finding in findings { finding.reference != reference } {
      @links.get(reference) == link
    }
  }

  claim every finding in findings {
    if is_only(finding, findings) and (old @links).get(finding.reference) == finding.examined {
      @links.get(finding.reference) is some(link) and bears_out(link, finding)
    }
  }

  for at, next in findings {
    invariant every reference, link in old @links {
      if every finding in findings[..at] { finding.reference != reference } {
        @links.get(reference) == link
      }
    }

    invariant every finding in findings[..at] {
      if is_only(finding, findings) and (old @links).get(finding.reference) == finding.examined {
        @links.get(finding.reference) is some(link) and bears_out(link, finding)
      }
    }

    @apply(next, now)
  }
}

// Acts on a finding, unless the registrar has changed the link since it was examined.
pub fn Ledger.apply(edit self, finding: Finding, now: Moment) {
  claim every reference, link in old @links {
    if reference != finding.reference or link != finding.examined { @links.get(reference) == link }
  }

  claim if (old @links).get(finding.reference) == finding.examined {
    @links.get(finding.reference) is some(link) and bears_out(link, finding)
  }

  // A reference never changes its path in silence.
  claim every reference, link in old @links {
    @links.get(reference) is some(later)
      and (later.file.path == link.file.path
        or (later.history.size > link.history.size
          and later.history[later.history.size - 1].path == later.file.path))
  }

  if edit @links.get(finding.reference) is some(link) and link == finding.examined {
    link.apply(finding, now)
  }
}

fn Link.apply(edit self, finding: Finding, now: Moment) {
  claim @history.size >= old @history.size and @history[..old @history.size] == old @history
  claim @file.path == old @file.path
    or (@history.size > old @history.size and @history[@history.size - 1].path == @file.path)

  match finding.verdict {
    :follow(file, basis) => {
      events = @events_on_way_to(file, basis)
      @file = file
      @set_status(:found)
      for event in events { @note(event, now) }
    }
    :ask(doubt) => {
      if @doubt() is none { @note(:questioned(doubt), now) }
      @set_status(:in_doubt(doubt, finding.offers))
    }
    :missing => {
      if @status is not :missing { @note(:went_missing, now) }
      @set_status(:missing)
    }
  }
}

fn Link.events_on_way_to(self, file: Sighting, basis: Basis) -> List<Event> {
  if basis.is_new_inode() { return [:succeeded(basis)] }
  var events = List<Event>()
  if @status is not :found {
    events.push(:found_again(basis))
  } else if file.path != @file.path {
    events.push(if file.has_place_of(@file) { :moved_with_folder(basis) } else { :moved(basis) })
  }

  if not file.has_contents_of(@file) { events.push(:edited) }
  events
}

fn Link.note(edit self, event: Event, now: Moment) {
  @history.push(Entry { at: now, event, path: @file.path })
}
