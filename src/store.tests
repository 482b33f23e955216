import codec
import system { FakeDisk }
import ./ledger { Finding }
import ./numbering { Question }
import ./samples { file }

with Fs, Disk, FileInfo, FileControl = FakeDisk.new()

fn link_vase(store: Store) -> Ledger {
  store.change((edit ledger) => ledger.link("1", file("/c/a", 7, "vase"), Moment.epoch()))
}

test "a change is there after a power cut" {
  store = Store.open("saved")
  saved = link_vase(store)
  Disk.restart(each(0..10))
  expect store.load().links == saved.links and saved.links.size == 1
}

test "a damaged ledger is reported, and is never saved over" (position: u16, is_cut: Bool) {
  store = Store.open("saved")
  _ = link_vase(store)
  var damaged = Fs.files["saved/ledger"]
  at = Int(position) % damaged.size
  if is_cut { damaged.truncate(at) } else { damaged[at] ^= 1 }
  Fs.files["saved/ledger"] = damaged
  expect link_vase(store) fails error.Error { .. }
  expect Fs.files["saved/ledger"] == damaged
}

// A release from before questions remembered their past offers saved this.
const earlier_ledger = """
  ygAMn8JLylhsEbTmDRb1VxJW0ibtqHRV8WpsCDxwkCSBJHNiQTGDrsukzan9ogOvLq1CscnATuoARC9jL2HBTPDA
  HaAARC9jL2HC3G/AHaChBcYNs2wvlrHJ9/6E3p2yrnfe/PqDeQYFB4OmAAgBAAADg3kGBQeDpgAbLkTN+gEbAOH1
  BUQvYy9hgkQUL3JYILBfKYYF9HFuTqni18E6sS6GGyrMZH6EExgbwhAm4YmrWCCwXymGBfRxbk6p4tfBOrEuhhsq
  zGR+hBMYG8IQJuGJq4XGDbNsL5axyff+hN6dsq533vz6g3kGBQeDpgAHAQAABIN5BgUHg6YAGy5EzfoBGwDh9QVE
  L2MvYYJEFC9yWCAw5DbLOCSRux8DkDJkH+qA1F4UJIX+MDH+B0Ld1959KlggMOQ2yzgkkbsfA5AyZB/qgNReFCSF
  /jAx/gdC3dfefSo=
  """

test "an earlier release's question opens, and stays contested when its offer goes" {
  store = Store.open("saved")
  Fs.files["saved/ledger"] =
    codec.from_base64(earlier_ledger.replace("\n", "")) else panic("base64")
  examined = store.load().links["1"]
  expect examined.file == file("/c/a", 7, "vase")
  expect examined.status == :in_doubt(:replaced, [file("/c/a", 8, "urn")])
  finding = Finding { reference: "1", examined, verdict: :ask(:replaced), offers: [] }
  _ = store.change((edit saved) => saved.apply(finding, Moment.epoch()))
  expect store.load().links["1"].has_offered_other_contents()
}

// This was saved while `named_as_backup` was called `set_aside`.
const ledger_with_backup = """
  6+ZX9Dwd8khQwdkZWQK9n1CafEedXafeF2WFLr42CVqBJHNiQTGE/nKuy6TNqf2Cjahns2AAogOvLq1CscnATuoA
  RC9jL2HBTPDAfAgARC9jL2HC3G/AfAihBcYNs2wvlrHJ9/6E3p2yrnfe/PqDeQYFB4OmAAcBAAAEg3kGBQeDpgAb
  LkTN+gEbAOH1BUUvYy9hfoJEFC9yWCAw5DbLOCSRux8DkDJkH+qA1F4UJIX+MDH+B0Ld1959KlggMOQ2yzgkkbsf
  A5AyZB/qgNReFCSF/jAx/gdC3dfefSqFxg2zbC+Wscn3/oTenbKud978+oN5BgUHg6YABwEAAASDeQYFB4OmABsu
  RM36ARsA4fUFRC9jL2GCRBQvclggMOQ2yzgkkbsfA5AyZB/qgNReFCSF/jAx/gdC3dfefSpYIDDkNss4JJG7HwOQ
  MmQf6oDUXhQkhf4wMf4HQt3X3n0q
  """

test "a question about a backup's name is saved just as it was under its earlier name" {
  saved = codec.from_base64(ledger_with_backup.replace("\n", "")) else panic("base64")
  ledger = decode(saved) else panic("it can't be read")
  expect ledger.links["1"].status == :in_doubt(:named_as_backup, [file("/c/a~", 7, "vase")])
  expect encode(ledger) == saved
}

test "a power cut doesn't bring back an earlier review's numbers" {
  store = Store.open("saved")
  for path in ["/c/a", "/c/b"] {
    question = Question { history_size: 2, offers: [file(path, 7, "vase")] }
    store.save_numbering(Numbering { questions: Map.of_pairs([("1", question)]) })
  }

  Disk.restart(each(0..10))
  expect store.load_numbering().questions["1"].offers == [file("/c/b", 7, "vase")]
}
