// Takes the references below one folder to the same paths below its copy.
import ./collection { Collection }
import ./ledger { Ledger, Link }
import ./names
import ./owners { Owners }
import ./sighting { Identity, Sighting }

pub data Route { from: Text, to: Text }

// Why a reference is left as it is.
pub type Obstacle = absent | unreadable | taken | differs | contested | unsettled

pub type Outcome = linked(Sighting) | left(Obstacle)

// A covered reference. `examined` is its link as it was before anything was read.
pub data Item { examined: Link, counterpart: Text, outcome: Outcome }

pub type Relocation { pub readonly items: Map<Text, Item> }

fn Route.covers(self, link: Link) -> Bool {
  has_arrived = link.status is :found
    and names.is_within(@to, @from)
    and names.below(link.file.path, @to) is not none
  link.status is not :retired and names.below(link.file.path, @from) is not none and not has_arrived
}

// Reads every counterpart in full, which may take hours, so call this with no lock held.
pub fn Relocation.plan(route: Route, ledger: Ledger, collection: Collection) -> Relocation {
  owners = Owners.of(ledger)
  var items = Map<Text, Item>(), readings = Map<Text, Outcome>()
  for reference, link in ledger.links {
    if not route.covers(link) { continue }
    counterpart = names.rebase(link.file.path, route.from, route.to)
    var outcome = copy readings.get_or_insert_by(counterpart, () => read(counterpart, collection))
    if outcome is :linked(file) and obstacle_to(file, link, owners) is some(obstacle) {
      outcome = :left(obstacle)
    }

    items[reference] = Item { examined: link, counterpart, outcome }
  }

  var relocation = Relocation { items }
  relocation.keep_apart()
  relocation
}

// References that have different files mustn't come to share one, as they would if the copy has
// hard links where the old folder had none.
fn Relocation.keep_apart(edit self) {
  var first_claimants = Map<Identity, Sighting>(), disputed = Set<Identity>()
  for _, item in @items {
    :linked(file) = item.outcome else continue
    first = first_claimants.get_or_insert(file.stamp.identity, item.examined.file)
    if not item.examined.file.is_same_file(first) { disputed.add(file.stamp.identity) }
  }

  for _, edit item in @items {
    if item.outcome is :linked(file) and disputed.has(file.stamp.identity) {
      item.outcome = :left(:taken)
    }
  }
}

// Returns the outcome as far as it doesn't depend on the reference, since many may share a path.
fn read(path: Str, collection: Collection) -> Outcome {
  file = collection.open(path)?.read() catch e {
    return :left(if e.reason is :changed { :unsettled } else { :unreadable })
  }

  :linked(file else return :left(:absent))
}

fn obstacle_to(file: Sighting, link: Link, owners: Owners) -> Obstacle? {
  if owners.is_taken(file, link.file) { return :taken }
  if not file.has_contents_of(link.file) { return :differs }
  if link.files().any(offer => not offer.has_contents_of(link.file)) { return :contested }
  none
}

// Makes the links that still hold in `ledger`, which may have changed since the plan was made.
pub fn Relocation.carry_out(edit self, edit ledger: Ledger, collection: Collection) {
  @recheck(ledger, collection)
  now = Clock.now()
  for reference, item in @items {
    if item.outcome is :linked(file) { ledger.relocate(reference, file, now) }
  }
}

// Withdraws the links that no longer hold. It reads no contents, since the ledger may be locked.
pub fn Relocation.recheck(edit self, ledger: Ledger, collection: Collection) {
  owners = Owners.of(ledger)
  for reference, edit item in @items {
    :linked(file) = item.outcome else continue
    if ledger.links.get(reference) is some(link)
        and link.status is not :retired
        and link.file == item.examined.file
        and does_record_stand(item.examined, collection)
        and (is_unchanged(file, collection) catch _ { false }) {
      if obstacle_to(file, link, owners) is some(obstacle) { item.outcome = :left(obstacle) }
    } else {
      item.outcome = :left(:unsettled)
    }
  }
}

// Whether nothing is seen to have happened to the link's old file since it was last checked. The
// ledger can't say, since there may be no watcher, or it may be waiting for the file to settle.
fn does_record_stand(link: Link, collection: Collection) -> Bool {
  known = link.file
  old_files: List<Sighting> = match link.status {
    :found => [known]
    :in_doubt(_, offers) => offers.filter(offer => {
      offer.stamp.identity.may_be(known.stamp.identity) or offer.may_have_place_of(known)
    })
    :missing | :retired => []
  }

  // The record stands for a file that's unlisted or out of reach.
  for file in old_files {
    if collection.has(file.path) and not (is_unchanged(file, collection) catch _ { true }) {
      return false
    }
  }

  if old_files.any(file => file.path == known.path) { return true }
  newcomer = collection.open(known.path) catch _ { return true }
  newcomer is none
}

fn is_unchanged(file: Sighting, collection: Collection) -> Bool {
  collection.open(file.path) is some(opened) and opened.is_as(file)
}

pub fn Relocation.is_complete(self) -> Bool { @items.all((_, item) => item.outcome is :linked(_)) }
