// Answering a question by number.
import io
import server/scenarios {
  CommandResult, check_all_or_nothing, check_concurrent, main_host, run_command, start_command,
  wait,
}
import ../main {
  events_of, exchange, fill_disk, free_disk, move, place_of, put_report_in_doubt, run_ok, save,
  set_mode, start_watcher, state_of, with_museum, write,
}

// Has review give the numbers 1 and 2 to reports/one.txt and reports/two.txt.
fn review_report() {
  put_report_in_doubt()
  expect run_command("review").exit_code == 3
}

// Returns the reason that's given.
fn refusal_of(arguments: Str) -> Text {
  history = events_of("R")
  refused = run_command("pick {arguments}")
  expect refused.exit_code == 1 and refused.stdout == "" and events_of("R") == history
  refused.stderr.trim().trim_prefix("catalog: ").replace("\"", "")
}

test "the registrar picks a copy by its number, and it's followed from then on" with scenarios {
  with_museum(() => {
    _ = start_watcher()
    review_report()
    expect run_ok("pick R {each("2", "02")}") == "R\t/here/reports/two.txt\n"
    expect events_of("R").last() == "chosen by the registrar"
    save("reports/two.txt", "mended")
    expect place_of("R") == "reports/two.txt" and run_ok("review") == ""
    for number in 1..=2 { expect refusal_of("R {number}") == "R isn't in doubt" }
  })
}

test "a pick with no question or no such offer is refused" with scenarios {
  with_museum(() => {
    review_report()
    for number in ["", "0", "00", "-1", "+1", "1.0", "two", "''", "1 2"] {
      expect run_command("pick R {number}") is CommandResult { exit_code: 2, stdout: "", .. }
    }

    for number in ["3", "99999999999999999999"] {
      expect refusal_of("R {number}") == "R had no offer {number} in the last review"
    }

    expect refusal_of("Q 1") == "Q has never been linked"
    expect refusal_of("V 1") == "V isn't in doubt"
    expect run_command("choose R 2").exit_code == 1 and state_of("R") == "in doubt"
    expect run_ok("pick R 1") == "R\t/here/reports/one.txt\n"
  })
}

test "a number keeps its file when the offers change, until the next review" with scenarios {
  with_museum(() => {
    review_report()
    if each(false, true) { _ = start_watcher() }
    write("photos/new.txt", "cracked")
    expect state_of("R") == "in doubt" and refusal_of("R 3").contains("no offer 3")
    is_reviewed = each(false, true)
    if is_reviewed { _ = run_command("review") }
    _ = run_ok("pick R 2")
    expect place_of("R") == if is_reviewed { "reports/one.txt" } else { "reports/two.txt" }
  })
}

test "a number whose file has gone doesn't pass to another" with scenarios {
  with_museum(() => {
    review_report()
    match each("removed", "moved", "replaced", "swapped") {
      "removed" => move("reports/one.txt", "gone.txt")
      "moved" => move("reports/one.txt", "reports/zero.txt")
      "replaced" => save("reports/one.txt", "cracked")
      else => exchange("reports/one.txt", "reports/two.txt")
    }

    if each(false, true) { _ = run_command("scan") }
    expect refusal_of("R 1").ends_with("review again") and state_of("R") == "in doubt"
    _ = run_command("review")
    _ = run_ok("pick R 1")
  })
}

test "a question has no numbers until it's reviewed, whatever an earlier one had" with scenarios {
  with_museum(() => {
    put_report_in_doubt()
    if each(false, true) {
      _ = run_command("review")
      _ = run_ok("pick R 1")
      move("reports/one.txt", "gone.txt")
      expect state_of("R") == "in doubt"
    }

    expect refusal_of("R 2") == "the offers for R have no numbers yet; run review"
  })
}

test "a crash loses no pick" with scenarios {
  with_museum(() => {
    review_report()
    check_all_or_nothing("pick R 2", reads: ["list"])
  })
}

test "a pick and another answer at once act as if one came after the other" with scenarios {
  set_time_limit(120s)
  with_museum(() => {
    review_report()
    other = each("pick R 1", "choose R reports/one.txt", "retire R", "link W reports/two.txt")
    check_concurrent("pick R 2", other, reads: ["list"])
  })
}

test "a pick is refused if its question is asked anew while it reads the file" with scenarios {
  with_museum(() => {
    review_report()
    expect main_host().edit_disk(disk => disk.stall("reports/two.txt"))
    picker = start_command("pick R 2")
    wait(1s)
    picker.signal(:stop)
    _ = main_host().edit_disk(disk => disk.stall(none))
    _ = run_ok("pick R 1")
    move("reports/one.txt", "gone.txt")
    expect run_command("review").stdout.contains("[1] /here/reports/two.txt")
    picker.signal(:cont)
    expect picker.wait_for_exit(10s) == 1 and picker.stdout() == "" and state_of("R") == "in doubt"
  })
}

test "a pick is refused if the offer is written to while it runs, but not for its mode"
    with scenarios {
  set_time_limit(120s)
  with_museum(() => {
    review_report()
    is_written = each(false, true)
    is_being_read = each(false, true)
    lock = main_host().run_function(() => io.lock("home/saved/") catch e { panic("{e}") })
    if is_being_read {
      expect main_host().edit_disk(disk => disk.stall("reports/two.txt"))
    }

    picker = start_command("pick R 2")
    wait(1s)
    picker.signal(:stop)
    _ = main_host().edit_disk(disk => disk.stall(none))
    if is_written {
      write("reports/two.txt", "mended!")
    } else {
      set_mode("reports/two.txt", 0o664)
    }

    _ = take lock
    picker.signal(:cont)
    expect picker.wait_for_exit(10s) == if is_written { 1 } else { 0 }
    expect picker.stderr().ends_with("review again\n") == is_written
    expect (state_of("R") == "in doubt") == is_written
  })
}

test "a review that can't save its numbers leaves the last ones standing" with scenarios {
  with_museum(() => {
    review_report()
    write("photos/new.txt", "cracked")
    _ = run_command("scan")
    fill_disk()
    expect run_command("review").stdout.contains("may be  /here/photos/new.txt")
    expect refusal_of("R 2").contains("ledger")
    free_disk()
    expect run_ok("pick R 2") == "R\t/here/reports/two.txt\n"
  })
}

test "damaged numbers are refused, and the next review replaces them" with scenarios {
  with_museum(() => {
    review_report()
    write("home/saved/numbering", each("", "a note"))
    expect refusal_of("R 2") == "the numbers are damaged; review again"
    _ = run_command("review")
    expect run_ok("pick R 2") == "R\t/here/reports/two.txt\n"
  })
}
