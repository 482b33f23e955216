import io
import system { FakeDisk }

fn disk() -> FakeDisk {
  var made = FakeDisk.new()
  for name in ["vase", "urn", "jug"] { made.files["c/pottery/{name}"] = "a {name}".bytes }
  made
}

with Fs, Disk, FileInfo, FileControl = disk()

fn museum() -> Collection { Collection.new(["/here/c"]) }

fn linked_vase_and_urn() -> Ledger {
  var ledger = Ledger.new()
  for name in ["vase", "urn"] {
    opened = museum().open("/here/c/pottery/{name}") else panic("the disk starts with it")
    ledger.link(name, opened.read(), Clock.now())
  }

  ledger
}

fn finding_after<E>(change: fn() fails E) -> Finding {
  ledger = linked_vase_and_urn()
  change()
  search_for_vase(ledger)
}

fn search_for_vase(ledger: Ledger) -> Finding {
  link = ledger.links["vase"]
  var examiner = Examiner.new(museum(), ledger)
  examiner.search("vase", link, :nothing, Survey.of(museum(), sought_for(link)))
}

fn summary(finding: Finding) -> Text {
  paths = finding.offers.map(file => copy file.path.trim_prefix("/here/c/")).join(" ")
  match finding.verdict {
    :follow(file, _) => copy file.path.trim_prefix("/here/c/")
    :ask(doubt) => "{doubt}: {paths}"
    :missing => "missing"
  }
}

test "a file is found in its moved folder" {
  expect summary(finding_after(() => io.rename("c/pottery", "c/ceramics"))) == "ceramics/vase"
}

test "copies are found by their contents, and not by their size" {
  finding = finding_after(() => {
    for name in ["one", "two"] { io.save("c/{name}", "a vase") }
    io.save("c/three", "a bowl")
    io.remove("c/pottery/vase")
  })

  expect summary(finding) == "copies: one two"
}

test "a file that differs only between the sampled blocks isn't a copy" {
  var contents = List.filled(100_000, u8(0))
  io.save("c/pottery/vase", contents)
  contents[10_000] = 1
  io.save("c/other", contents)
  expect summary(finding_after(() => io.remove("c/pottery/vase"))) == "missing"
}

test "the document beside a renamed backup is offered" {
  finding = finding_after(() => {
    io.rename("c/pottery/vase", "c/amphora~")
    io.save("c/amphora", "an amphora")
  })

  expect summary(finding) == "named_as_backup: amphora amphora~"
}

test "a file that's been overwritten is offered wherever its folder has gone" {
  finding = finding_after(() => {
    io.rename("c/pottery/jug", "c/pottery/vase")
    io.rename("c/pottery", "c/ceramics")
  })

  expect summary(finding) == "replaced: ceramics/vase"
}

test "a survey reports a folder that it can't read" {
  vase = (museum().open("/here/c/pottery/vase") else panic("the disk starts with it")).read()
  expect Survey.of(museum(), [vase]).failures.is_empty()
  expect Survey.of(Collection.new(["/here/c", "/here/unplugged"]), [vase]).failures.size == 1
}

test "a survey counts the top among the folders" {
  io.save("c/coin", "a coin")
  coin = (museum().open("/here/c/coin") else panic("it was just saved")).read()
  expect Survey.of(museum(), [coin]).folders_with_inode(coin.folder.inode) == ["/here/c"]
}

test "another reference's file isn't taken for a restore, unless that reference is retired" {
  io.save("c/pottery/urn", "a vase")
  is_retired = each(false, true)
  var ledger = linked_vase_and_urn()
  if is_retired { ledger.retire("urn", Clock.now()) }
  io.rename("c/pottery/urn", "c/pottery/vase")
  expect summary(search_for_vase(ledger))
    == if is_retired { "pottery/vase" } else { "anothers: pottery/vase" }
}
