// References that come to have the same contents.
import server/scenarios { wait }
import ../main {
  Writing, link_all, move, place_of, rewrite, run_ok, save, start_watcher, state_of, with_museum,
  write,
}

table Version | contents: Str {
  blank       | ""
  cracked     | "cracked"
  mended      | "mended"
  faded       | "faded"
}

fn report_path(number: Int) -> Path { "reports/{number}.txt" }

test "she's asked when reports that differed become the same, and not when they stay apart" (
  is_watched: Bool,
  before: [Version; 3],
  edits: [(Version, Writing); 3],
  is_staggered: Bool,
) with scenarios {
  with_museum(() => {
    for number, version in before {
      write(report_path(number), version.contents)
      _ = run_ok("link R{number} {report_path(number)}")
    }

    if is_watched { _ = start_watcher() } else { wait(2s) }
    for number, (version, writing) in edits {
      if version != before[number] { rewrite(report_path(number), version.contents, writing) }
      if is_staggered { wait(300ms) }
    }

    for number, (version, writing) in edits {
      is_edited = version != before[number]
      has_new_twin = version is not :blank
        and [0, 1, 2].any(other => edits[other].0 == version and before[other] != before[number])

      // The other grounds for a question are an unwatched save, and another's recorded contents.
      is_plain =
        (is_watched or writing is :with_backup) and (version is :blank or not before.has(version))
      if is_edited and has_new_twin {
        expect state_of("R{number}") == "in doubt"
      } else if is_plain or not is_edited {
        expect state_of("R{number}") == "found"
      }
    }
  })
}

test "however an edited report and its copy are written and moved, both are questions"
    with scenarios {
  set_time_limit(120s)
  with_museum(() => {
    link_all()
    is_watched = each(false, true)
    if is_watched { _ = start_watcher() }
    rewrite("reports/vase.txt", "mended", each(Writing.all))
    rewrite("photos/pottery/urn.jpg", "mended", each(Writing.all))

    // The copy settles well before the report does.
    var path: Path = "reports/vase.txt"
    for number in 0..if is_watched { each(0, 4) } else { 0 } {
      wait(500ms)
      move(replace(edit path, report_path(number)), path)
    }

    expect state_of("R") == "in doubt" and state_of("U") == "in doubt"
    _ = run_ok("choose R {path}")
    expect place_of("R") == path.display() and state_of("U") == "in doubt"
  })
}

test "a report that's in doubt already can't be copied over another in silence" with scenarios {
  with_museum(() => {
    link_all()
    save("reports/vase.txt", "mended")
    expect state_of("R") == "in doubt"
    is_watched = each(false, true)
    if is_watched { _ = start_watcher() }
    rewrite("photos/pottery/urn.jpg", "mended", if is_watched { :in_place } else { :with_backup })
    expect state_of("U") == "in doubt"
  })
}
