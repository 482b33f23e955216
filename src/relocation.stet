// Takes the references below one folder to the same paths below its copy.
import ./collection { Collection, Opened }
import ./ledger { Ledger, Link, is_contested, is_relocated_to }
import ./names
import ./owners { Owners, is_anothers_file }
import ./sighting { Identity, Sighting }

pub data Route { from: Text, to: Text }

// Why a reference is left as it is.
pub type Obstacle = absent | unreadable | taken | differs | contested | unsettled

pub type Outcome = linked(Sighting) | left(Obstacle)

// A covered reference. `examined` is its link as it was before anything was read.
pub data Item { examined: Link, counterpart: Text, outcome: Outcome }

pub type Relocation { pub readonly route: Route, pub readonly items: Map<Text, Item> }
  claim every _, item in @items { is_sound(item, @route) }

spec fn is_sound(item: Item, route: Route) -> Bool {
  if item.outcome is :linked(file) {
    file.path == item.counterpart and is_true_copy(file, item.examined.file, route)
  }
}

// Whether `file` is the counterpart of `known`, and has exactly its contents.
pub spec fn is_true_copy(file: Sighting, known: Sighting, route: Route) -> Bool {
  is_below(known.path, route.from)
    and file.path.bytes == route.to.bytes + known.path.bytes[route.from.size..]
    and shares_contents(file, known)
}

spec fn is_below(path: Str, folder: Str) -> Bool {
  path.size > folder.size and path.bytes[..folder.size] == folder.bytes and path[folder.size] == '/'
}

spec fn shares_contents(file: Sighting, known: Sighting) -> Bool {
  file.fingerprint.whole == known.fingerprint.whole and file.stamp.size == known.stamp.size
}

spec fn is_covered(link: Link, route: Route) -> Bool {
  is_inward = route.to == route.from or is_below(route.to, route.from)
  is_below(link.file.path, route.from)
    and link.status is not :retired
    and not (is_inward and link.status is :found and is_below(link.file.path, route.to))
}

// Whether `ledger` lets the link go to `file`: it isn't another's, and no later version is on
// offer.
pub spec fn is_free_to_go(link: Link, file: Sighting, ledger: Ledger) -> Bool {
  link.status is not :retired
    and not is_anothers_file(file, link.file, ledger)
    and not is_contested(link)
}

// Whether references that go to one file had one inode before.
spec fn are_apart(items: Map<Text, Item>) -> Bool {
  every _, one in items {
    every _, other in items {
      if one.outcome is :linked(file)
          and other.outcome is :linked(others)
          and file.stamp.identity == others.stamp.identity {
        shares_inode(one.examined.file, other.examined.file)
      }
    }
  }
}

spec fn shares_inode(file: Sighting, other: Sighting) -> Bool {
  file.stamp.identity.inode == other.stamp.identity.inode
    and file.stamp.identity.born == other.stamp.identity.born
}

fn Route.covers(self, link: Link) -> Bool {
  claim result == is_covered(link, self)

  has_arrived = link.status is :found
    and names.is_within(@to, @from)
    and names.below(link.file.path, @to) is not none
  link.status is not :retired and names.below(link.file.path, @from) is not none and not has_arrived
}

fn Route.counterpart_of(self, path: Str) -> Text {
  claim if is_below(path, @from) { result.bytes == @to.bytes + path.bytes[@from.size..] }

  names.rebase(path, @from, @to)
}

// Reads every counterpart in full, which may take hours, so call this with no lock held.
pub fn Relocation.plan(route: Route, ledger: Ledger, collection: Collection) -> Relocation {
  claim result.route == route and are_apart(result.items)
  claim every reference, link in ledger.links {
    result.items.has(reference) == is_covered(link, route)
  }

  // No fingerprint is taken on trust.
  claim never uses Opened.with_fingerprint except [Opened.read]

  owners = Owners.of(ledger)
  var items = Map<Text, Item>(), readings = Map<Text, Outcome>()
  for reference, link in ledger.links {
    invariant every path, reading in readings {
      if reading is :linked(file) { file.path == path }
    }

    invariant every key, done in ledger.links {
      items.has(key) == (not _rest.has(key) and is_covered(done, route))
    }

    if not route.covers(link) { continue }
    counterpart = route.counterpart_of(link.file.path)
    var outcome = copy readings.get_or_insert_by(counterpart, () => read(counterpart, collection))
    if outcome is :linked(file) and obstacle_to(file, link, owners) is some(obstacle) {
      outcome = :left(obstacle)
    }

    items[reference] = Item { examined: link, counterpart, outcome }
  }

  var relocation = Relocation { route, items }
  relocation.keep_apart()
  relocation
}

// References that have different files mustn't come to share one, as they would if the copy has
// hard links where the old folder had none.
fn Relocation.keep_apart(edit self) {
  claim are_apart(@items) and @route == old @route
  claim every reference: Text { @items.has(reference) == (old @items).has(reference) }

  var first_claimants = Map<Identity, Sighting>(), disputed = Set<Identity>()
  for _, item in @items {
    invariant every reference, done in @items {
      if not _rest.has(reference) and done.outcome is :linked(file) {
        disputed.has(file.stamp.identity)
          or (first_claimants.get(file.stamp.identity) is some(first)
            and shares_inode(done.examined.file, first))
      }
    }

    :linked(file) = item.outcome else continue
    first = first_claimants.get_or_insert(file.stamp.identity, item.examined.file)
    if not item.examined.file.is_same_file(first) { disputed.add(file.stamp.identity) }
  }

  for _, edit item in @items {
    if item.outcome is :linked(file) and disputed.has(file.stamp.identity) {
      item.outcome = :left(:taken)
    }
  }

  prove every _, item in @items {
    if item.outcome is :linked(file) {
      first_claimants.get(file.stamp.identity) is some(first)
        and shares_inode(item.examined.file, first)
    }
  }
}

// Returns the outcome as far as it doesn't depend on the reference, since many may share a path.
fn read(path: Str, collection: Collection) -> Outcome {
  claim if result is :linked(file) { file.path == path }

  file = collection.open(path)?.read() catch e {
    return :left(if e.reason is :changed { :unsettled } else { :unreadable })
  }

  :linked(file else return :left(:absent))
}

fn obstacle_to(file: Sighting, link: Link, owners: Owners) -> Obstacle? {
  claim result
    == if is_anothers_file(file, link.file, owners.ledger) {
      some(:taken)
    } else if not shares_contents(file, link.file) {
      some(:differs)
    } else if is_contested(link) {
      some(:contested)
    } else {
      none
    }

  if owners.is_taken(file, link.file) { return :taken }
  if not file.has_contents_of(link.file) { return :differs }
  if link.has_offered_other_contents() { return :contested }
  none
}

// Makes the links that still hold in `ledger`, which may have changed since the plan was made.
pub fn Relocation.carry_out(edit self, edit ledger: Ledger, collection: Collection) {
  claim @route == old @route
  claim every reference, item in @items {
    if item.outcome is :linked(file) {
      (old ledger).links.has(reference)
        and ledger.links.get(reference) is some(link)
        and is_relocated_to(link, file)
    }
  }

  claim every reference, link in (old ledger).links {
    if @items.get(reference)?.outcome is some(:linked(file)) {
      is_true_copy(file, link.file, @route) and is_free_to_go(link, file, old ledger)
    } else {
      ledger.links.get(reference) == link
    }
  }

  @recheck(ledger, collection)
  now = Clock.now()
  for reference, item in @items {
    if item.outcome is :linked(file) { ledger.relocate(reference, file, now) }
  }
}

// Withdraws the links that no longer hold. It reads no contents, since the ledger may be locked.
pub fn Relocation.recheck(edit self, ledger: Ledger, collection: Collection) {
  claim @route == old @route
  claim every reference, item in @items {
    if item.outcome is :linked(file) {
      (old @items).get(reference) == item
        and ledger.links.get(reference) is some(link)
        and link.file == item.examined.file
        and is_free_to_go(link, file, ledger)
    }
  }

  owners = Owners.of(ledger)
  for reference, edit item in @items {
    if item.outcome is not :left(:absent) and @route.may_hide_later_version(item, collection) {
      item.outcome = :left(:unreadable)
    }

    :linked(file) = item.outcome else continue
    latest = ledger.links.get(reference)
    if late_obstacle_to(file, item.examined, latest, owners, collection) is some(obstacle) {
      item.outcome = :left(obstacle)
    }
  }
}

// Whether the old file can't be checked, or an offer that would be removed along with it.
fn Route.may_hide_later_version(self, item: Item, collection: Collection) -> Bool {
  known = item.examined.file
  collection.is_shut(known.path) or item.examined.offer_places().any(offer => {
    (offer.may_be_version_of(known) or names.is_within(offer.path, @from))
      and collection.is_shut(offer.path)
  })
}

fn late_obstacle_to(
  file: Sighting,
  examined: Link,
  latest: Link?,
  owners: Owners,
  collection: Collection,
) -> Obstacle? {
  claim if result is none {
    latest is some(link) and link.file == examined.file and is_free_to_go(link, file, owners.ledger)
  }

  link = latest else return :unsettled
  is_settled = link.status is not :retired
    and link.file == examined.file
    and does_record_stand(examined, collection)
    and (is_unchanged(file, collection) catch _ { false })
  if is_settled { obstacle_to(file, link, owners) } else { :unsettled }
}

// Whether nothing is seen to have happened to the link's old file since it was last checked. The
// ledger can't say, since there may be no watcher, or it may be waiting for the file to settle.
fn does_record_stand(link: Link, collection: Collection) -> Bool {
  known = link.file
  old_files: List<Sighting> = match link.status {
    :found => [known]
    :in_doubt(_, offers) => offers.filter(offer => offer.may_be_version_of(known))
    :missing | :retired => []
  }

  // The record stands if the listed folder is out of reach. A file that's shut doesn't get here.
  for file in old_files {
    if collection.has(file.path) and not (is_unchanged(file, collection) catch _ { true }) {
      return false
    }
  }

  if old_files.any(file => file.path == known.path) { return true }
  newcomer = collection.open(known.path) catch _ { return true }
  newcomer is none
}

fn is_unchanged(file: Sighting, collection: Collection) -> Bool {
  collection.open(file.path) is some(opened) and opened.is_as(file)
}

pub fn Relocation.is_complete(self) -> Bool { @items.all((_, item) => item.outcome is :linked(_)) }
