// The editor that writes a draft, deletes the document and renames the draft.
import io
import server/scenarios { run_command, wait }
import ../main {
  act, allow, delete, events_of, forbid, link_all, make_folders, move, place_of, run_ok, save,
  start_watcher, state_of, with_museum, write,
}

// Saves the vase as an editor does that deletes the document, with `meanwhile` just before that.
fn save_by_deleting(meanwhile: fn()) {
  write("photos/pottery/ps1A2B.tmp", "a retouched vase")
  meanwhile()
  delete("photos/pottery/vase.jpg")
  move("photos/pottery/ps1A2B.tmp", "photos/pottery/vase.jpg")
}

fn expect_vase_saved(path: Str = "photos/pottery/vase.jpg") {
  expect place_of("V") == path and run_ok("review") == ""
  expect events_of("V").last() == "saved as a new file, seen as it happened"
}

fn expect_vase_in_doubt(offers: [Text]) {
  review = run_command("review").stdout
  expect review.starts_with("V is in doubt")
  for path in offers { expect review.contains("] /here/{path} (") }
}

// What may hide the copy that a move to another disk has made.
type Cover = new_folder | older_copies | being_empty | its_mode | renames | second_save

test "a deleted document is saved by a draft that was waiting and is fresh, and by no other"
    with scenarios {
  set_time_limit(120s)
  draft: Path = each("photos/pottery/ps1A2B.tmp", "photos/pottery/vase.jpg.Xq3f", "reports/.next")
  (is_waiting, age, is_watcher_late) = (each(true, false), each(0s, 1.9s, 2.5s), each(false, true))
  with_museum(() => {
    link_all()
    watcher = start_watcher()
    if is_watcher_late { watcher.signal(:stop) }
    if not is_waiting { delete("photos/pottery/vase.jpg") }
    write(draft, "a retouched vase")
    wait(age)
    if is_waiting { delete("photos/pottery/vase.jpg") }
    move(draft, "photos/pottery/vase.jpg")
    if is_watcher_late {
      wait(5s)
      watcher.signal(:cont)
    }

    if is_waiting and age <= 2s {
      expect_vase_saved()
    } else {
      expect_vase_in_doubt(["photos/pottery/vase.jpg"])
    }
  })
}

test "a watcher that falls behind after hearing of the draft goes by the draft's own times"
    with scenarios {
  age = each(0.5s, 3s)
  with_museum(() => {
    link_all()
    watcher = start_watcher()
    save_by_deleting(() => {
      wait(age)
      watcher.signal(:stop)
    })

    wait(5s)
    watcher.signal(:cont)
    if age <= 2s { expect_vase_saved() } else { expect_vase_in_doubt(["photos/pottery/vase.jpg"]) }
  })
}

test "a deleted document waits for a draft that's still fresh, even if it has an older copy"
    with scenarios {
  set_time_limit(120s)
  draft: Path = each("photos/pottery/ps1A2B.tmp", "photos/pottery/vase.jpg.Xq3f", "reports/.next")
  with_museum(() => {
    if each(false, true) { write("reports/copy.jpg", "a vase") }
    link_all()
    _ = start_watcher()
    write(draft, "a retouched vase")
    delete("photos/pottery/vase.jpg")
    for count in 0..each(0, 4) {
      wait(1.8s)
      write(draft, "a retouched vase, part {count}")
    }

    wait(1.8s)
    move(draft, "photos/pottery/vase.jpg")
    expect_vase_saved()
    expect events_of("V").size == 2
  })
}

test "a document that has gone missing is still saved by a draft that's finished at last"
    with scenarios {
  with_museum(() => {
    link_all()
    _ = start_watcher()
    write("photos/pottery/ps1A2B.tmp", "a retouched")
    delete("photos/pottery/vase.jpg")
    wait(each(5s, 30s))
    expect state_of("V") == "missing"
    is_fresh = each(true, false)
    if is_fresh { write("photos/pottery/ps1A2B.tmp", "a retouched vase") }
    move("photos/pottery/ps1A2B.tmp", "photos/pottery/vase.jpg")
    if is_fresh { return expect_vase_saved() }
    expect run_command("review").stdout.starts_with("V is in doubt: the file is gone, and a")
  })
}

test "only a waiting draft holds up the news of a deletion, and not for long" with scenarios {
  (busy, seconds): (Path, Int) = each(("reports/log.txt", 2), ("reports/film.part", 11))
  with_museum(() => {
    link_all()
    watcher = start_watcher()
    write(busy, "begun")
    delete("photos/pottery/vase.jpg")
    for _ in 0..seconds * 2 {
      write(busy, "more")
      wait(500ms)
    }

    expect watcher.stdout().contains("went missing")
  })
}

test "a deletion is a question just when the contents have lately been put in another folder"
    with scenarios {
  set_time_limit(120s)
  other: Path = each("photos/pottery/2.jpg", "photos/2.jpg", "reports/vase.jpg", "reports/2.bak")
  (contents, age, is_rewritten) = (each("a vase", "a bowl"), each(0s, 1.9s, 3s), each(false, true))
  with_museum(() => {
    if is_rewritten { write(other, "an old picture") }
    link_all()
    _ = start_watcher()
    write(other, contents)
    wait(age)
    save_by_deleting(() => {})
    if contents == "a vase" and age <= 2s and other.display() != "photos/pottery/2.jpg" {
      expect_vase_in_doubt(["photos/pottery/vase.jpg", other.display()])
    } else {
      expect_vase_saved()
    }
  })
}

test "however its copy is hidden, a moved document doesn't lose its reference to a draft"
    with scenarios {
  set_time_limit(120s)
  (cover, is_watcher_late) = (each(Cover.all), each(false, true))
  with_museum(() => {
    contents = if cover is :being_empty { "" } else { "a vase" }
    write("photos/pottery/vase.jpg", contents)
    for number in 0..if cover is :older_copies { 25 } else { 0 } {
      write("photos/{number}.jpg", contents)
    }

    link_all()
    watcher = start_watcher()
    if is_watcher_late { watcher.signal(:stop) }
    var filed: Path = if cover is :new_folder { "reports/new/vase.jpg" } else { "reports/vase.jpg" }
    save_by_deleting(() => {
      if cover is :new_folder { make_folders("reports/new") }
      write(filed, contents)
      if cover is :its_mode { forbid(filed) }
    })

    if cover is :second_save { save("photos/pottery/vase.jpg", "a later vase") }
    for number in 0..if cover is :renames { 100 } else { 0 } {
      wait(10ms)
      next: Path = if number % 2 == 0 { "photos/{number}" } else { "reports/{number}" }
      move(replace(edit filed, next), filed)
    }

    wait(15s)
    if is_watcher_late { watcher.signal(:cont) }
    expect state_of("V") == "in doubt"
    allow(filed)
    expect_vase_in_doubt(["photos/pottery/vase.jpg", filed.display()])
  })
}

test "a save that deletes the document isn't doubted for what follows it" with scenarios {
  with_museum(() => {
    link_all()
    _ = start_watcher()
    save_by_deleting(() => write("photos/pottery/vase.jpg.bak", "a vase"))
    if each(false, true) {
      save_by_deleting(() => {})
    }

    move("photos/pottery", "reports/ceramics")
    expect_vase_saved("reports/ceramics/vase.jpg")
  })
}

test "a document that's saved unchanged and then filed isn't its own copy" with scenarios {
  with_museum(() => {
    link_all()
    _ = start_watcher()
    save_by_deleting(() => write("photos/pottery/ps1A2B.tmp", "a vase"))
    move("photos/pottery/vase.jpg", "reports/vase.jpg")
    expect_vase_saved("reports/vase.jpg")
  })
}

test "a stream of new files doesn't hold up a save that deleted the document" with scenarios {
  with_museum(() => {
    link_all()
    watcher = start_watcher()
    save_by_deleting(() => {})
    for _ in 0..300 {
      write("reports/upload.part", "a bowl")
      wait(10ms)
      act(() => io.rename("reports/upload.part", "reports/upload", durable: false))
    }

    expect watcher.stdout().count("saved as a new file") == 1
  })
}
