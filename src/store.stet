// The ledger on disk: one file that's replaced whole, so a crash leaves the old one or the new.
// The numbers that `review` gave are kept beside it, in the same way.
import bytes
import error
import io
import sha256
import ./ledger { Ledger, keeps_history }
import ./numbering { Numbering }

pub data Store { folder: Path }

const checksum_size = 32

pub fn Store.open(folder: Path) -> Store {
  io.make_folders(folder)
  Store { folder }
}

fn Store.ledger_path(self) -> Path { "{@folder}/ledger" }

// Whether these bytes are the saved form of `ledger`: a checksum, and then what it's the sum of.
spec fn holds(saved: [u8], ledger: Ledger) -> Bool {
  saved.size >= checksum_size
    and bytes.spells(saved[checksum_size..], ledger)
    and saved[..checksum_size] == sha256.sha256_of(saved[checksum_size..])
}

pub fn Store.load(self) -> Ledger {
  claim before io.read(path, _) { path == @ledger_path() }

  // What was saved reads back as the same links.
  claim every io.read(_, _) returned saved {
    every ledger: Ledger {
      if holds(saved, ledger) { succeeds and result.links == ledger.links }
    }
  }

  // A ledger that can't be read is never taken for an empty one.
  claim if succeeds {
    io.read returned _ or io.read failed io.Error { reason: :missing, .. }
  }

  saved = io.read(@ledger_path()) catch io.Error { reason: :missing, .. } { return Ledger.new() }

  decode(saved) else fail error.other("the ledger is damaged, so restore it from a backup")
}

// Every change goes through here, and is durable when this returns.
pub fn Store.change<E>(self, change: fn(edit Ledger) fails E) -> Ledger {
  claim if succeeds {
    any io.save(path, saved, durable) returned _ {
      path == @ledger_path() and holds(saved, result) and durable
    }
  }

  // It's read and saved once, after taking the lock, and no reference or history is lost between.
  claim io.save.calls.size <= 1
  claim before Store.load(store) { store == self and io.lock returned _ }
  claim before encode(ledger) {
    last Store.load returned earlier and keeps_history(earlier, ledger)
  }

  claim before io.save(_, saved, _) { last encode returned encoded and saved == encoded }

  _lock = io.lock("{@folder}/")
  var ledger = @load()
  change(edit ledger)
  io.save(@ledger_path(), encode(ledger))
  ledger
}

fn encode(ledger: Ledger) -> List<u8> {
  claim holds(result, ledger)

  body = bytes.encode(ledger)
  concat([sha256.sha256(body), body])
}

fn decode(saved: [u8]) -> Ledger? {
  body = try saved.slice(checksum_size, saved.size)
  if sha256.sha256(body) != saved[..checksum_size] { return none }
  bytes.try_decode<Ledger>(body)
}

fn Store.numbering_path(self) -> Path { "{@folder}/numbering" }

// This has to be durable, or a power cut could bring back an earlier review's numbers.
pub fn Store.save_numbering(self, numbering: Numbering) {
  claim before io.save(path, saved, durable) {
    path == @numbering_path() and bytes.spells(saved, numbering) and durable
  }

  claim if succeeds { io.save returned _ }

  io.save(@numbering_path(), bytes.encode(numbering))
}

pub fn Store.load_numbering(self) -> Numbering {
  claim before io.read(path, _) { path == @numbering_path() }

  // What was saved reads back as the same numbers.
  claim every io.read(_, _) returned saved {
    every numbering: Numbering {
      if bytes.spells(saved, numbering) { succeeds and result.questions == numbering.questions }
    }
  }

  saved = io.read(@numbering_path()) catch io.Error { reason: :missing, .. } { return Numbering {} }

  bytes.try_decode<Numbering>(saved) else fail error.other("the numbers are damaged; review again")
}
