// Made-up files for tests. Their times are in seconds.
import sha256
import ./names
import ./sighting { Fingerprint, Identity, Sighting, Stamp }

// Each folder's path gives it an inode of its own.
fn folder_for(path: Str) -> Identity {
  inode = sha256.sha256(names.folder_of(path)).be32(0) else panic("a digest has 32 bytes")
  Identity { device: 1, inode, born: Moment.epoch() }
}

// A file that was made and last written at `born`, and is seen 100 seconds later.
pub fn file(path: Str, inode: Int, contents: Str, born: u16 = 0) -> Sighting {
  made = Moment.from_seconds(born)
  digest = sha256.sha256(contents)
  identity = Identity { device: 1, inode, born: made }
  Sighting {
    path,
    folder: folder_for(path),
    stamp: Stamp { identity, size: contents.size, modified: made, changed: made },
    fingerprint: Fingerprint { sample: digest, whole: digest },
    seen: made + 100s,
  }
}

pub fn moved(original: Sighting, path: Str) -> Sighting {
  Sighting { ..original, path, folder: folder_for(path) }
}

pub fn edited(original: Sighting, contents: Str) -> Sighting {
  written = file(original.path, 0, contents, 500)
  stamp = Stamp { ..written.stamp, identity: original.stamp.identity }
  Sighting { ..written, folder: original.folder, stamp }
}

pub fn without_birth(take original: Sighting) -> Sighting {
  original.stamp.identity.born = none
  original
}

pub fn on_device(take original: Sighting, device: Int) -> Sighting {
  original.stamp.identity.device = device
  original
}
