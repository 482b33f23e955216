import ./samples { edited, file, moved }

fn vase() -> Sighting { file("/c/vase.jpg", 7, "vase") }

fn linked() -> Ledger {
  var ledger = Ledger.new()
  ledger.link("1921.4", vase(), Moment.epoch())
  ledger
}

fn finding_in(ledger: Ledger, verdict: Verdict) -> Finding {
  Finding { reference: "1921.4", examined: ledger.links["1921.4"], verdict, offers: [] }
}

// Returns the events that follow the link itself.
fn events_after(verdicts: [Verdict]) -> List<Event> {
  var ledger = linked()
  for verdict in verdicts { ledger.apply(finding_in(ledger, verdict), Moment.epoch()) }
  ledger.links["1921.4"].history[1..].map(entry => entry.event)
}

test "history tells a move from a folder's move, an edit and a save" {
  renamed = edited(moved(vase(), "/c/urn.jpg"), "retouched")
  carried = Sighting { ..vase(), path: "/d/vase.jpg" }
  expect events_after([:follow(vase(), :same_file)]) == []
  expect events_after([:follow(renamed, :same_file)]) == [:moved(:same_file), :edited]
  expect events_after([:follow(carried, :same_file)]) == [:moved_with_folder(:same_file)]
  expect events_after([:follow(file("/c/vase.jpg", 8, "new"), :backup_left)])
    == [:succeeded(:backup_left)]
}

test "a loss or a question is noted once" {
  expect events_after([
    :missing,
    :missing,
    :ask(:copies),
    :ask(:copies),
    :follow(vase(), :same_file),
  ]) == [:went_missing, :questioned(:copies), :found_again(:same_file)]
}

test "a verdict on an older link doesn't undo what the registrar has confirmed since" {
  var ledger = linked()
  stale = finding_in(ledger, :missing)
  urn = file("/c/urn.jpg", 8, "urn")
  ledger.link("1921.4", urn, Moment.epoch())
  ledger.apply(stale, Moment.epoch())
  expect ledger.links["1921.4"].file == urn and ledger.links["1921.4"].status is :found
}

expect is_reference(each("1921.4", "Ö 12/b"))
expect not is_reference(each("", " 1", "1\t2", "1\n"))
