// What a command works out afterward, when there was no watcher.
import server/scenarios { CommandResult, check_all_or_nothing, run_command }
import ../main { events_of, exchange, link_all, move, place_of, run_ok, with_museum, write }

test "a path isn't given out once another file has it" with scenarios {
  with_museum(() => {
    _ = run_ok("link V photos/pottery/vase.jpg")
    move("photos/pottery/urn.jpg", "photos/pottery/vase.jpg")
    expect run_command("where V") is CommandResult { exit_code: 3, stdout: "", .. }
  })
}

test "a scan follows what was renamed and moved while nothing watched" with scenarios {
  with_museum(() => {
    link_all()
    move("photos/pottery/urn.jpg", "reports/amphora.jpg")
    move("photos/pottery", "photos/ceramics")
    expect run_ok("scan").lines().size == 2 and run_ok("scan") == ""
    expect place_of("V") == "photos/ceramics/vase.jpg" and place_of("U") == "reports/amphora.jpg"
    expect events_of("V")[1..] == ["moved with its folder (matched by inode)"]
  })
}

test "where scans by itself, and follows two files that have swapped names" with scenarios {
  with_museum(() => {
    link_all()
    exchange("photos/pottery/vase.jpg", "photos/pottery/urn.jpg")

    expect place_of("V") == "photos/pottery/urn.jpg" and place_of("U") == "photos/pottery/vase.jpg"
  })
}

test "a save that left a backup is recognized afterward" with scenarios {
  with_museum(() => {
    link_all()
    move("reports/vase.txt", "reports/vase.txt~")
    write("reports/vase.txt", "mended")
    expect place_of("R") == "reports/vase.txt"
    expect events_of("R")[1..] == ["saved as a new file, which left the old one as a backup"]
  })
}

test "a file that leaves the collection is missing until it comes back" with scenarios {
  with_museum(() => {
    link_all()
    move("reports/vase.txt", "on loan.txt")
    expect run_command("scan").exit_code == 3
    expect run_command("where R").stderr == "R is missing; it was last at /here/reports/vase.txt\n"
    move("on loan.txt", "photos/returned.txt")
    expect place_of("R") == "photos/returned.txt"
  })
}

test "a crash during a scan loses no link" with scenarios {
  set_time_limit(120s)
  with_museum(() => {
    link_all()
    move("photos/pottery", "photos/ceramics")
    check_all_or_nothing("scan", reads: ["list"])
  })
}
