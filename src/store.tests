import system { FakeDisk }
import ./numbering { Question }
import ./samples { file }

with Fs, Disk, FileInfo, FileControl = FakeDisk.new()

fn link_vase(store: Store) -> Ledger {
  store.change((edit ledger) => ledger.confirm("1", file("/c/a", 7, "vase"), Moment.epoch()))
}

test "a change is there after a power cut" {
  store = Store.open("saved")
  saved = link_vase(store)
  Disk.restart(each(0..10))
  expect store.load().links == saved.links and saved.links.size == 1
}

test "a damaged ledger is reported, and is never saved over" (position: u16, is_cut: Bool) {
  store = Store.open("saved")
  _ = link_vase(store)
  var damaged = Fs.files["saved/ledger"]
  at = Int(position) % damaged.size
  if is_cut { damaged.truncate(at) } else { damaged[at] ^= 1 }
  Fs.files["saved/ledger"] = damaged
  expect link_vase(store) fails error.Error { .. }
  expect Fs.files["saved/ledger"] == damaged
}

test "a power cut doesn't bring back an earlier review's numbers" {
  store = Store.open("saved")
  for path in ["/c/a", "/c/b"] {
    question = Question { history_size: 2, offers: [file(path, 7, "vase")] }
    store.save_numbering(Numbering { questions: Map.of_pairs([("1", question)]) })
  }

  Disk.restart(each(0..10))
  expect store.load_numbering().questions["1"].offers == [file("/c/b", 7, "vase")]
}
