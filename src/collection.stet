// The collection's folders, and reading the files in them. No symbolic link below them is followed.
import error
import file_details
import io
import sha256
import system { FileTime, OpenFile }
import unix { FileInfo, Metadata }
import ./names
import ./sighting { Digest, Fingerprint, Identity, Sighting, Stamp }

// One of the folders that the operator has listed. `name` is its path with links resolved.
pub data Top { path: Path, name: Text }

pub type Collection {
  pub readonly tops: List<Top>,
  unresolved: io.Error?,  // Why a top can't be reached. Its name is then the one that was listed.
}

// A file that has been opened, and not yet read.
pub type Opened {
  pub readonly path: Text,
  pub readonly stamp: Stamp,
  folder: Identity,
  seen: Moment,
  file: io.File,
}

const sample_block_size = 4096

pub fn Collection.new(folders: [Path]) -> Collection {
  var tops = List<Top>(), unresolved: io.Error? = none
  for path in folders {
    given = path.display().trim_suffix("/")
    if not given.starts_with("/") { fail error.other("{path} has to be a full path, below /") }

    // A disk that's unplugged mustn't keep the other folders from being used.
    name = io.real_path(path) catch e {
      unresolved = e
      copy given
    }

    if tops.any(top => names.is_within(name, top.name) or names.is_within(top.name, name)) {
      fail error.other("{path} overlaps another of the collection's folders")
    }

    tops.push(Top { path, name })
  }

  Collection { tops, unresolved }
}

// Works out again where the listed folders lead, since a disk or a link may have come or gone.
pub fn Collection.as_it_is_now(self) -> Collection { Collection.new(@tops.map(top => top.path)) }

pub fn Collection.names(self) -> List<Text> { @tops.map(top => top.name) }

// Returns the collection's own name for a path that begins as one of its folders was listed.
pub fn Collection.name_for(self, path: Str) -> Text {
  for top in @tops {
    if names.below(path, top.path.display().trim_suffix("/")) is some(inner) {
      return "{top.name}/{inner}"
    }
  }

  path
}

pub fn Collection.top_of(self, path: Str) -> Top? {
  @tops.first_where(top => names.is_within(path, top.name))
}

pub fn Collection.has(self, path: Str) -> Bool { @top_of(path) is not none }

pub fn Top.path_to(self, path: Str) -> Path {
  inner = names.below(path, @name) else return @path
  @path.inside(inner) else panic("a listed name is a valid one")
}

pub fn Top.open_folder(self, path: Str) -> io.Folder {
  folder = io.Folder.open_to_read(@path)
  if names.below(path, @name) is some(inner) { folder.subfolder(inner) } else { folder }
}

// Returns none if there's no regular file at `path`. Fails if that can't be told, as when its whole
// top is gone.
pub fn Collection.open(self, path: Str) -> Opened? {
  claim if succeeds and result is some(opened) { opened.path == path }

  parent = names.folder_of(path)
  top = @top_of(parent) else {
    // It may be below the top whose real name isn't known.
    if @unresolved is some(failure) { fail failure }
    return none
  }

  open_in(top.open_folder(parent), path) catch io.Error {
    reason: :missing | :not_folder | :is_folder | :link | :not_file,
    ..,
  } {
    _ = top.open_folder(top.name)
    none
  }
}

// Whether there's no telling what's at `path`, though its listed folder can be read.
pub fn Collection.is_shut(self, path: Str) -> Bool {
  top = @top_of(path) else return false
  _ = @open(path) catch _ {
    _ = top.open_folder(top.name) catch _ { return false }
    return true
  }

  false
}

fn open_in(folder: io.Folder, path: Str) -> Opened? {
  seen = Clock.now()
  file = folder.open(names.name_of(path))
  metadata = file_details.metadata_of(file)
  if metadata.kind is not :file { return none }
  Opened {
    path,
    stamp: stamp_of(file, metadata),
    folder: identity_of(folder.handle, file_details.metadata_of(folder), folder.name),
    seen,
    file,
  }
}

fn stamp_of(file: io.File, metadata: Metadata) -> Stamp {
  Stamp {
    identity: identity_of(file.handle, metadata, file.name),
    size: metadata.size,
    modified: metadata.modified.moment(),
    changed: metadata.changed.moment(),
  }
}

fn identity_of(handle: OpenFile, metadata: Metadata, name: Str) -> Identity {
  nanos = match FileInfo.id_of(handle) {
    :ok(id) => id.created
    :unsupported => none
    :failed(reason) => fail io.Error { path: name, reason }
  }

  // Some disks that keep no birth times give every file a time of 0.
  born = if nanos is some(n) and n > 0 { FileTime.from_nanos(n).moment() } else { none }
  Identity { device: metadata.device, inode: metadata.inode, born }
}

// Digests the first, middle and last blocks.
pub fn Opened.sample(self) -> Digest {
  var hash = sha256.Sha256.new()
  size = min(@stamp.size, sample_block_size)
  last = @stamp.size - size
  for at in [0, last / 2, last] {
    hash.add(@file.read_exact(at, size) else fail @file.error(:changed))
  }

  hash.digest()
}

// Reads the whole file. Fails with `changed` if someone writes to it meanwhile.
pub fn Opened.read(self) -> Sighting {
  claim if succeeds { result.path == @path and result.stamp == @stamp }

  var hash = sha256.Sha256.new()
  @file.read_with(piece => hash.add(piece))
  fingerprint = Fingerprint { sample: @sample(), whole: hash.digest() }
  if stamp_of(@file, file_details.metadata_of(@file)) != @stamp { fail @file.error(:changed) }
  @with_fingerprint(fingerprint)
}

pub fn Opened.with_fingerprint(self, fingerprint: Fingerprint) -> Sighting {
  Sighting { path: @path, folder: @folder, stamp: @stamp, fingerprint, seen: @seen }
}

// Whether this is still the file that was recorded, and nothing has been done to it.
pub fn Opened.is_as(self, known: Sighting) -> Bool {
  @path == known.path and @folder == known.folder and @stamp == known.stamp
}
