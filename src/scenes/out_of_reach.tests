// Disks that are unplugged or behind a symbolic link, and files and folders that can't be read.
import server/scenarios { CommandResult, run_command, wait }
import ../main {
  allow, events_of, forbid, link_all, make_folders, move, place_of, put_report_in_doubt, run_ok,
  save, set_mode, start_watcher, state_of, symlink, with_museum, write,
}

// Makes the listed folder reports a symbolic link to one on another disk.
fn keep_reports_on_a_disk() {
  make_folders("disk")
  move("reports", "disk/reports")
  symlink("/here/disk/reports", "reports")
}

test "links on an unplugged disk are left alone, and the rest still work" with scenarios {
  with_museum(() => {
    link_all()
    move("reports", "unplugged")
    move("photos/pottery", "photos/ceramics")
    expect run_command("scan").exit_code == 3 and place_of("V") == "photos/ceramics/vase.jpg"
    expect run_command("where R").exit_code == 1
    move("unplugged", "reports")
    expect place_of("R") == "reports/vase.txt" and events_of("R").size == 1
  })
}

test "links behind a symbolic link to an unplugged disk are left alone" with scenarios {
  with_museum(() => {
    keep_reports_on_a_disk()
    link_all()
    move("disk", "unplugged")
    _ = start_watcher()
    move("unplugged", "disk")
    expect run_ok("scan") == "" and place_of("R") == "disk/reports/vase.txt"
    expect events_of("R").size == 1
  })
}

test "however a listed folder is out of reach, its links wait and the rest work" with scenarios {
  with_museum(() => {
    keep_reports_on_a_disk()
    link_all()
    watched_from = each("never", "before", "meanwhile")
    if watched_from == "before" { _ = start_watcher() }
    is_shut = each(false, true)
    if is_shut { forbid("disk") } else { move("disk", "unplugged") }
    if watched_from == "meanwhile" { _ = start_watcher() }
    expect state_of("R") == "unreadable" and place_of("V") == "photos/pottery/vase.jpg"

    if is_shut { allow("disk") } else { move("unplugged", "disk") }
    expect run_ok("scan") == "" and events_of("R").size == 1
    move("disk/reports/vase.txt", "disk/reports/1921.4.txt")
    expect place_of("R") == "disk/reports/1921.4.txt"
  })
}

test "a file is linked by the folder's listed path or by its real one" with scenarios {
  with_museum(() => {
    keep_reports_on_a_disk()
    path = each("/here/reports/vase.txt", "/here/disk/reports/vase.txt")
    expect run_command(each("import", "link R {path}"), input: "R\t{path}").exit_code == 0
    expect place_of("R") == "disk/reports/vase.txt"
  })
}

test "a file that can't be read keeps its link, and the rest still work" with scenarios {
  with_museum(() => {
    link_all()
    write("reports/copy.jpg", "a vase")
    if each(false, true) { _ = start_watcher() }
    private: Path = each("photos/pottery/vase.jpg", "photos/pottery", "photos")
    forbid(private)
    move("reports/vase.txt", "reports/1921.4.txt")
    expect run_command("scan").exit_code == 3 and place_of("R") == "reports/1921.4.txt"
    expect state_of("V") == "unreadable"
    expect run_command("review").stdout.starts_with("V can't be checked\n")
    expect run_command("where V") is CommandResult { exit_code: 1, stdout: "", .. }
    expect run_command("link W photos/pottery/vase.jpg").exit_code == 1
    allow(private)
    expect place_of("V") == "photos/pottery/vase.jpg" and events_of("V").size == 1
  })
}

test "a moved file that can't be read doesn't lose its reference to a copy" with scenarios {
  with_museum(() => {
    link_all()
    move("reports/vase.txt", "reports/private.txt")
    forbid("reports/private.txt")
    write(each("reports/vase.txt", "reports/copy.txt"), "cracked")
    expect run_command("scan").exit_code == 3 and events_of("R").size == 1
    expect run_command("where R") is CommandResult { exit_code: 3, stdout: "", .. }
  })
}

test "a file in a folder that can't be read is missing until it can" with scenarios {
  with_museum(() => {
    link_all()
    move("reports/vase.txt", "photos/pottery/vase.txt")
    forbid("photos/pottery")
    expect state_of("R") == "missing"
    allow("photos/pottery")
    expect place_of("R") == "photos/pottery/vase.txt"
  })
}

test "a copy that can't be read isn't offered until it can" with scenarios {
  with_museum(() => {
    put_report_in_doubt()
    write("reports/three.txt", "cracked")
    forbid("reports/three.txt")
    expect run_command("review").stdout.count("may be") == 2
    allow("reports/three.txt")
    expect run_command("review").stdout.count("may be") == 3
  })
}

test "a watched save is remembered until the new document can be read" with scenarios {
  with_museum(() => {
    link_all()
    watcher = start_watcher()
    save("reports/vase.txt", "mended")
    forbid("reports/vase.txt")
    wait(2m)
    expect state_of("R") == "unreadable" and watcher.stderr().count("can't check") == 1
    allow("reports/vase.txt")
    expect place_of("R") == "reports/vase.txt"
    expect events_of("R")[1..] == ["saved as a new file, seen as it happened"]
  })
}

test "a link that the watcher couldn't check at first is followed once it has" with scenarios {
  with_museum(() => {
    link_all()
    forbid("photos/pottery")
    _ = start_watcher()
    allow("photos/pottery")
    expect place_of("V") == "photos/pottery/vase.jpg"
    expect run_ok("scan") == ""
    save("photos/pottery/vase.jpg", "a retouched vase")
    expect place_of("V") == "photos/pottery/vase.jpg"
  })
}

test "a save is seen soon after its file or folder becomes readable" with scenarios {
  with_museum(() => {
    link_all()
    private: Path = each("photos/pottery/vase.jpg", "photos/pottery")
    set_mode(private, each(0, 0o311))
    _ = start_watcher()
    allow(private)
    wait(3s)
    save("photos/pottery/vase.jpg", "a retouched vase")
    expect place_of("V") == "photos/pottery/vase.jpg"
  })
}

test "the watcher doesn't vouch for a file in a folder that it couldn't watch" with scenarios {
  with_museum(() => {
    make_folders("photos/private")
    move("photos/pottery", "photos/private/pottery")
    _ = run_ok("link V photos/private/pottery/vase.jpg")
    set_mode("photos/private", 0o311)  // It can be passed through, but not listed.
    _ = start_watcher()
    move("photos/private/pottery/vase.jpg", "photos/private/pottery/amphora.jpg")
    move("photos/private/pottery/urn.jpg", "photos/private/pottery/vase.jpg")
    allow("photos/private")
    move("photos/private", "photos/public")
    wait(100ms)
    save("photos/public/pottery/vase.jpg", "a retouched urn")
    wait(3s)
    expect state_of("V") == "in doubt"
  })
}
