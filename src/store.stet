// The ledger on disk: one file that's replaced whole, so a crash leaves the old one or the new.
import bytes
import error
import io
import sha256
import ./ledger { Ledger }

pub data Store { folder: Path }

const checksum_size = 32

pub fn Store.open(folder: Path) -> Store {
  io.make_folders(folder)
  Store { folder }
}

pub fn Store.load(self) -> Ledger {
  saved = io.read("{@folder}/ledger") catch io.Error { reason: :missing, .. } {
    return Ledger.new()
  }

  decode(saved) else fail error.other("the ledger is damaged, so restore it from a backup")
}

// Every change goes through here, and is durable when this returns.
pub fn Store.change<E>(self, change: fn(edit Ledger) fails E) -> Ledger {
  claim if succeeds { io.save(durable: true) returned _ }

  _lock = io.lock("{@folder}/")
  var ledger = @load()
  change(edit ledger)
  body = bytes.encode(ledger)
  io.save("{@folder}/ledger", concat([sha256.sha256(body), body]))
  ledger
}

fn decode(saved: [u8]) -> Ledger? {
  body = try saved.slice(checksum_size, saved.size)
  if sha256.sha256(body) != saved[..checksum_size] { return none }
  bytes.try_decode<Ledger>(body)
}
