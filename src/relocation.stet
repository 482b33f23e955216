// Takes the references below one folder to the same paths below its copy.
import ./collection { Collection }
import ./ledger { Ledger, Link }
import ./names
import ./owners { Owners }
import ./sighting { Identity, Sighting }

pub data Route { from: Text, to: Text }

// Why a reference is left as it is.
pub type Obstacle = absent | unreadable | taken | differs | contested

pub type Outcome = linked(Sighting) | left(Obstacle)

// A covered reference. `examined` is its link as it was before anything was read.
pub data Item { examined: Link, counterpart: Text, outcome: Outcome }

pub type Relocation { pub readonly items: Map<Text, Item> }

fn Route.covers(self, link: Link) -> Bool {
  has_arrived = link.status is :found
    and names.is_within(@to, @from)
    and names.below(link.file.path, @to) is not none
  link.status is not :retired and names.below(link.file.path, @from) is not none and not has_arrived
}

// Reads every counterpart in full, which may take hours, so call this with no lock held.
pub fn Relocation.plan(route: Route, ledger: Ledger, collection: Collection) -> Relocation {
  owners = Owners.of(ledger)
  var items = Map<Text, Item>(), readings = Map<Text, Outcome>()
  for reference, link in ledger.links {
    if not route.covers(link) { continue }
    counterpart = names.rebase(link.file.path, route.from, route.to)
    var outcome = copy readings.get_or_insert_by(counterpart, () => read(counterpart, collection))
    if outcome is :linked(file) and obstacle_to(file, link, owners) is some(obstacle) {
      outcome = :left(obstacle)
    }

    items[reference] = Item { examined: link, counterpart, outcome }
  }

  var relocation = Relocation { items }
  relocation.keep_apart()
  relocation
}

// References that have different files mustn't come to share one, as they would if the copy has
// hard links where the old folder had none.
fn Relocation.keep_apart(edit self) {
  var first_claimants = Map<Identity, Sighting>(), disputed = Set<Identity>()
  for _, item in @items {
    :linked(file) = item.outcome else continue
    first = first_claimants.get_or_insert(file.stamp.identity, item.examined.file)
    if not item.examined.file.is_same_file(first) { disputed.add(file.stamp.identity) }
  }

  for _, edit item in @items {
    if item.outcome is :linked(file) and disputed.has(file.stamp.identity) {
      item.outcome = :left(:taken)
    }
  }
}

// Returns the outcome as far as it doesn't depend on the reference, since many may share a path.
fn read(path: Str, collection: Collection) -> Outcome {
  file = collection.open(path)?.read() catch _ { return :left(:unreadable) }
  :linked(file else return :left(:absent))
}

fn obstacle_to(file: Sighting, link: Link, owners: Owners) -> Obstacle? {
  if owners.lead(file, link.file).is_anothers_file { return :taken }
  if not file.has_contents_of(link.file) { return :differs }
  if link.files().any(offer => not offer.has_contents_of(link.file)) { return :contested }
  none
}

pub fn Relocation.carry_out(self, edit ledger: Ledger, now: Moment) {
  for reference, item in @items {
    if item.outcome is :linked(file) { ledger.relocate(reference, file, now) }
  }
}

pub fn Relocation.is_complete(self) -> Bool { @items.all((_, item) => item.outcome is :linked(_)) }
