// Telling an editor's save from a document that has been filed, while the watcher runs.
import io
import server/scenarios { run_command, wait }
import ../main {
  act, delete, events_of, exchange, link_all, make_folders, move, place_of, run_ok, save,
  start_watcher, state_of, with_museum, write,
}

// Where the vase may go from photos/pottery while a draft waits for its name.
table Filing     | path: Str                    | is_scratch: Bool | has_stayed: Bool {
  renamed        | "photos/pottery/amphora.jpg" | false            | true
  numbered       | "photos/pottery/vase.jpg.1"  | false            | true
  filed          | "reports/amphora.jpg"        | false            | false
  filed_as_it_is | "reports/vase.jpg"           | false            | false
  lent           | "on loan.jpg"                | false            | false
  backed_up      | "photos/pottery/vase.jpg~"   | true             | true
  backed_up_afar | "reports/vase.jpg.bak"       | true             | false
  hidden         | "reports/.previous"          | true             | false
}

test "a slow editor's backup isn't followed" with scenarios {
  with_museum(() => {
    link_all()
    _ = start_watcher()
    move("reports/vase.txt", "reports/vase.txt~")
    wait(5s)
    write("reports/vase.txt", "mended")
    expect place_of("R") == "reports/vase.txt" and events_of("R").size == 2
  })
}

test "the next scan isn't a save of one that was given a temporary number" with scenarios {
  with_museum(() => {
    link_all()
    _ = start_watcher()
    move("photos/pottery/vase.jpg", "photos/pottery/TMP.2027.4.jpg")
    wait(4s)
    write("photos/pottery/vase.jpg", "another vase")
    expect state_of("V") == "in doubt"
  })
}

test "a waiting draft is a save only beside the document and fresh, or after a backup"
    with scenarios {
  set_time_limit(120s)
  (filing, age, is_watcher_late) = (each(Filing.all), each(0s, 1.5s, 3s), each(false, true))
  (here, name, draft): (Path, Path, Path) =
    (".", "photos/pottery/vase.jpg", "photos/pottery/vase.jpg.part")
  with_museum(() => {
    link_all()
    watcher = start_watcher()
    if is_watcher_late { watcher.signal(:stop) }
    write(draft, "another vase")
    wait(age)
    move(name, here.inside(filing.path) else panic("it's a valid path"))
    move(draft, name)
    if is_watcher_late {
      wait(5s)
      watcher.signal(:cont)
    }

    if filing.is_scratch or (filing.has_stayed and age <= 2s) {
      expect place_of("V") == name.display()
    } else {
      review = run_command("review").stdout
      expect review.starts_with("V is in doubt") and review.contains("] /here/{name} (")
      expect filing is :lent or review.contains("] /here/{filing.path} (")
    }
  })
}

test "a file that's filed under its own name hasn't become a backup, whatever that name is"
    with scenarios {
  with_museum(() => {
    move("photos/pottery/vase.jpg", "photos/19210004")
    _ = run_ok("link V photos/19210004")
    _ = start_watcher()
    is_waiting = each(false, true)
    if is_waiting { write("photos/19210004.part", "another vase") }
    move("photos/19210004", "reports/19210004")
    if is_waiting {
      move("photos/19210004.part", "photos/19210004")
    } else {
      write("photos/19210004", "another vase")
    }

    expect state_of("V") == "in doubt"
  })
}

test "a draft is offered wherever it has gone, even if the document went to another disk"
    with scenarios {
  with_museum(() => {
    link_all()
    _ = start_watcher()
    write("photos/pottery/.next", "another vase")
    if each(false, true) {
      move("photos/pottery/vase.jpg", "reports/amphora.jpg")
    } else {
      write("reports/amphora.jpg", "a vase")
      delete("photos/pottery/vase.jpg")
    }

    move("photos/pottery/.next", "photos/pottery/vase.jpg")
    name: Path = each("photos/pottery/vase.jpg", "photos/next.jpg")
    move("photos/pottery/vase.jpg", name)
    review = run_command("review").stdout
    expect review.contains("[1] /here/{name} (")
      and review.contains("[2] /here/reports/amphora.jpg (")
  })
}

test "a draft that's brought in from outside doesn't leave the reference on the backup"
    with scenarios {
  with_museum(() => {
    link_all()
    _ = start_watcher()
    write("draft", "mended")
    move("draft", "reports/vase.txt.tmp")
    move("reports/vase.txt", "reports/vase.txt.1")
    move("reports/vase.txt.tmp", "reports/vase.txt")
    expect state_of("R") == "in doubt"
  })
}

test "a save with any sign of a draft or a backup never leaves the reference behind"
    with scenarios {
  set_time_limit(120s)
  (draft, backup): (Path, Path) = each(
    ("reports/.draft", "reports/version 1.txt"),
    ("reports/vase.txt@", "reports/version 1.txt"),
    ("reports/.saving/vase.txt", "reports/version 1.txt"),
    ("reports/new version.txt", "reports/vase.txt1"),
  )

  with_museum(() => {
    link_all()
    (is_watched_early, drafts_age) = each((true, 0s), (true, 3s), (true, 62s), (false, 0s))
    if is_watched_early { _ = start_watcher() }
    make_folders("reports/.saving")
    write(draft, "mended")
    wait(drafts_age)
    if not is_watched_early and each(false, true) { _ = start_watcher() }
    move("reports/vase.txt", backup)
    if backup.display() == "reports/vase.txt1" { wait(each(0s, 5s)) }
    move(draft, "reports/vase.txt")
    if state_of("R") == "in doubt" { _ = run_ok("choose R reports/vase.txt") }
    expect place_of("R") == "reports/vase.txt"
  })
}

test "a report that's filed in a new folder doesn't lose its reference to an old copy"
    with scenarios {
  with_museum(() => {
    link_all()
    _ = start_watcher()
    act(() => {
      io.save("reports/vase.txt", "mended", durable: false)
      io.make_folders("reports/done", durable: false)
      io.rename("reports/vase.txt", "reports/done/vase.txt", durable: false)
    })

    write("reports/vase.txt", "cracked")
    expect state_of("R") == "in doubt"
  })
}

test "a document that's saved and renamed is offered when another takes its name" with scenarios {
  with_museum(() => {
    link_all()
    _ = start_watcher()
    save("reports/vase.txt", "mended")
    move("reports/vase.txt", "reports/1921.4.txt")
    write("reports/vase.txt", each("cracked", "another report"))
    expect state_of("R") == "in doubt"
    _ = run_ok("choose R reports/1921.4.txt")
  })
}

test "however its name is taken, she can choose a document that the watcher saw go" with scenarios {
  with_museum(() => {
    link_all()
    _ = start_watcher()
    (name, renamed): (Path, Path) = ("photos/pottery/vase.jpg", "photos/pottery/amphora.jpg")
    save(name, "a retouched vase")
    newcomer: Path? = each(none, "scan.jpg", "photos/scan.jpg")
    if newcomer is some(path) { write(path, "a vase") }
    if newcomer?.display() == "photos/scan.jpg" and each(false, true) {
      exchange("photos/scan.jpg", name)
      move("photos/scan.jpg", renamed)
    } else {
      move(name, renamed)
      if newcomer is some(path) { move(path, name) } else { write(name, "a vase") }
    }

    folder = each("pottery", "ceramics")
    if folder != "pottery" { move("photos/pottery", "photos/{folder}") }
    _ = run_command("scan")
    _ = run_ok("choose V photos/{folder}/amphora.jpg")
  })
}
