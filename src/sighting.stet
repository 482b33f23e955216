// What is known about a file at one moment, and when two such sightings are of the same file.
import ./names

// Two files or folders with the same identity are one, unless the disk keeps no birth times.
pub data Identity { device: Int, inode: Int, born: Moment? }

// What the system says about a file, without reading it.
pub data Stamp { identity: Identity, size: Int, modified: Moment, changed: Moment }

pub type Digest = [u8; 32]

// `sample` covers a few blocks, so that most files of the same size can be ruled out cheaply.
pub data Fingerprint { sample: Digest, whole: Digest }

pub data Sighting {
  path: Text,
  folder: Identity,
  stamp: Stamp,
  fingerprint: Fingerprint,
  seen: Moment,
}

// Disks stamp files by a clock that lags the real one, by much less than this.
const clock_slack = 1s

// Without birth times, this says no more than that the inode numbers match.
pub fn Identity.may_be(self, other: Identity) -> Bool {
  @inode == other.inode and @born == other.born and (@born is not none or @device == other.device)
}

// When the file was made, or if that's unknown, last written.
pub fn Stamp.made(self) -> Moment { @identity.born else @modified }

// Whether this is the file that `earlier` describes, with the same contents, as far as can be told
// without reading it. A rename alters `changed`, so that only counts if there's no birth time.
pub fn Stamp.is_unchanged_since(self, earlier: Stamp) -> Bool {
  @identity == earlier.identity
    and @size == earlier.size
    and @modified == earlier.modified
    and (@identity.born is not none or @changed == earlier.changed)
}

pub fn Sighting.has_contents_of(self, other: Sighting) -> Bool {
  @stamp.size == other.stamp.size and @fingerprint.whole == other.fingerprint.whole
}

// Inode numbers are reused, so one has to be backed by the birth time, or where there's none, by
// the size, time and contents. A disk can get a new device number whenever it's mounted.
pub fn Sighting.is_same_file(self, other: Sighting) -> Bool {
  // Other modules' claims use this test, so these pin it down.
  spec is_unchanged = @stamp.size == other.stamp.size
    and @stamp.modified == other.stamp.modified
    and @fingerprint.whole == other.fingerprint.whole
  claim if @stamp.identity == other.stamp.identity {
    result == (@stamp.identity.born is not none or is_unchanged)
  }

  claim if result {
    @stamp.identity.inode == other.stamp.identity.inode
      and @stamp.identity.born == other.stamp.identity.born
  }

  (mine, theirs) = (@stamp.identity, other.stamp.identity)
  if mine.inode != theirs.inode or mine.born != theirs.born { return false }
  is_intact = @stamp.modified == other.stamp.modified and @has_contents_of(other)
  if mine.born is none { return is_intact and mine.device == theirs.device }
  is_intact or mine.device == theirs.device or @path == other.path
}

pub fn Sighting.has_name_of(self, other: Sighting) -> Bool {
  names.name_of(@path) == names.name_of(other.path)
}

// Whether this file is where `earlier` was: at its path, or under its name in its folder, wherever
// that folder has gone.
pub fn Sighting.has_place_of(self, earlier: Sighting) -> Bool {
  @path == earlier.path or (@folder == earlier.folder and @has_name_of(earlier))
}

// The same, on a disk that may have been mounted again. A clone looks just like that, so this is
// only ever a reason to ask.
pub fn Sighting.may_have_place_of(self, earlier: Sighting) -> Bool {
  @path == earlier.path or (@folder.may_be(earlier.folder) and @has_name_of(earlier))
}

// Whether this file has the inode or the place of `earlier`, and so is more than a copy of it.
pub fn Sighting.may_be_version_of(self, earlier: Sighting) -> Bool {
  @stamp.identity.may_be(earlier.stamp.identity) or @may_have_place_of(earlier)
}

pub fn Sighting.is_newer_than(self, earlier: Sighting) -> Bool { @stamp.made() > earlier.seen }

// Whether this file was certainly finished already when `earlier` was seen.
pub fn Sighting.predates(self, earlier: Sighting) -> Bool {
  @stamp.identity.born is some(born) and max(born, @stamp.modified) + clock_slack < earlier.seen
}
