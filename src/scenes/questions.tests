// Open questions, their offers, and answering them with `choose`.
import server/scenarios { check_all_or_nothing, run_command }
import ../main {
  events_of, fill_disk, forbid, link_all, move, place_of, put_report_in_doubt, rewrite, run_ok,
  with_museum, write,
}

test "the registrar chooses between two copies" with scenarios {
  with_museum(() => {
    put_report_in_doubt()
    review = run_command("review")
    expect review.exit_code == 3
    expect review.stdout.lines().map(line => copy line.cut_text(", modified").0) == [
      "R is in doubt: the file is gone, and its contents are found elsewhere",
      "  was     /here/reports/vase.txt (7 bytes",
      "  may be  [1] /here/reports/one.txt (an identical copy, 7 bytes",
      "  may be  [2] /here/reports/two.txt (an identical copy, 7 bytes",
    ]

    expect run_command("choose R photos/pottery/urn.jpg").exit_code == 1
    _ = run_ok("choose R reports/two.txt")
    expect place_of("R") == "reports/two.txt" and events_of("R").last() == "chosen by the registrar"
    expect run_ok("review") == "" and run_command("choose R reports/one.txt").exit_code == 1
  })
}

test "review still prints its questions if their numbers can't be saved" with scenarios {
  with_museum(() => {
    put_report_in_doubt()
    numbered = run_command("review")
    fill_disk()
    review = run_command("review")
    expect review.exit_code == 3 and numbered.stderr == ""
    expect review.stdout == numbered.stdout.replace("[1] ", "").replace("[2] ", "")
    expect review.stderr.starts_with("catalog: the offers have no numbers")
  })
}

test "a review with no questions needs no room on the disk" with scenarios {
  with_museum(() => {
    link_all()
    fill_disk()
    expect run_ok("review") == ""
  })
}

test "a question waits for her, and its offers are followed meanwhile" with scenarios {
  with_museum(() => {
    put_report_in_doubt()
    move("reports/one.txt", "gone.txt")
    write("reports/two.txt", "mended")
    expect run_command("choose R reports/two.txt").exit_code == 1
    move("reports/two.txt", "photos/second.txt")
    expect run_command("where R").exit_code == 3
    _ = run_ok("choose R photos/second.txt")
  })
}

test "an offer's old name stops counting once it's seen to be renamed" with scenarios {
  with_museum(() => {
    put_report_in_doubt()
    move("reports/one.txt", "reports/first.txt")
    _ = run_command("scan")
    write("reports/one.txt", "another report")
    expect not run_command("review").stdout.contains("one.txt")
  })
}

test "an offer that can't be read is warned of, and doesn't hide another's save" with scenarios {
  with_museum(() => {
    put_report_in_doubt()
    is_replaced = each(false, true)
    if is_replaced { rewrite("reports/one.txt", "private", :with_backup) }
    forbid("reports/one.txt")
    rewrite("reports/two.txt", "mended", :with_backup)
    review = run_command("review")
    expect review.stdout.contains("/here/reports/two.txt (different contents")
    expect review.stdout.contains("/here/reports/one.txt (") == not is_replaced
    expect review.stderr.contains("can't check") and review.stderr.contains("one.txt")
  })
}

test "a crash loses no choice" with scenarios {
  with_museum(() => {
    put_report_in_doubt()
    check_all_or_nothing("choose R reports/two.txt", reads: ["list"])
  })
}
