// Taking a folder's references to its copy.
import io
import sim
import server/scenarios {
  CommandResult, check_all_or_nothing, main_host, run_command, start_command, wait,
}
import ../main {
  act, allow, delete, events_of, forbid, hard_link, link_all, make_folders, move, place_of,
  put_report_in_doubt, run_ok, save, start_watcher, state_of, symlink, with_museum, write,
}

// Links V, U and R, and copies the pottery to the other listed folder.
fn copy_pottery() {
  link_all()
  make_folders("reports/new")
  write("reports/new/vase.jpg", "a vase")
  write("reports/new/urn.jpg", "an urn")
  wait(2s)
}

const relocate_pottery = "relocate photos/pottery reports/new"

// Returns each line's reference and outcome, and checks the exit code against them.
fn outcomes_in(result: CommandResult) -> Text {
  words = result.stdout.lines().map(line => line.cut_last('\t').0.replace("\t", " "))
  expect result.exit_code == if words.all(word => word.ends_with(" linked")) { 0 } else { 3 }
  words.join(", ")
}

// Tries a dry run first, which has to foretell the real one.
fn outcomes_of(arguments: Str) -> Text {
  foretold = run_command("{arguments} --dry-run")
  result = run_command(arguments)
  expect foretold.stdout == result.stdout.replace("\tlinked\t", "\twould link\t")
  expect foretold.exit_code == result.exit_code
  outcomes_in(result)
}

// Runs `meanwhile` after a relocation has read every counterpart, and before it saves.
fn outcomes_with(meanwhile: fn()) -> Text {
  _ = run_command("scan")
  lock = main_host().run_function(() => io.lock("home/saved/") catch e { panic("{e}") })
  relocator = start_command(relocate_pottery)
  wait(5s)
  relocator.signal(:stop)
  _ = take lock
  meanwhile()
  relocator.signal(:cont)
  exit_code = relocator.wait_for_exit(1m) else panic("nothing holds it up now")
  outcomes_in(CommandResult { exit_code, stdout: relocator.stdout() })
}

fn save_and_shut(path: Path, shut: Path) {
  save(path, "a retouched vase")
  forbid(shut)
}

test "a folder's references go to its copy, whatever has become of the old one" with scenarios {
  with_museum(() => {
    copy_pottery()
    match each("kept", "removed", "unlisted", "unplugged", "shut") {
      "removed" => act(() => io.remove_tree("photos/pottery"))
      "unlisted" => write("home/folders.json", `{"folders": ["/here/reports"]}`)
      "unplugged" => move("photos", "unplugged")
      "shut" => forbid("photos")
      else => {}
    }

    if each(false, true) { _ = start_watcher() }
    result = run_command(relocate_pottery)
    expect result.exit_code == 0
    expect result.stdout
      == "V\tlinked\t/here/reports/new/vase.jpg\nU\tlinked\t/here/reports/new/urn.jpg\n"
    expect result.stderr.lines().last()
      == "2 linked, 0 absent, 0 unreadable, 0 taken, 0 differs, 0 contested, 0 unsettled"
    expect run_ok("history V").ends_with("/here/reports/new/vase.jpg\trelocated by the registrar\n")
    expect place_of("V") == "reports/new/vase.jpg" and events_of("R").size == 1
    expect run_command("review").exit_code == 0
  })
}

test "a dry run records what a scan would, and nothing else" with scenarios {
  with_museum(() => {
    copy_pottery()
    act(() => io.remove_tree("photos/pottery"))
    expect run_command("{relocate_pottery} --dry-run").stderr
      == "2 would link, 0 absent, 0 unreadable, 0 taken, 0 differs, 0 contested, 0 unsettled\n"
    expect events_of("V")[1..]
      == ["in doubt: the file is gone, and its contents are found elsewhere"]
    expect run_command("scan") is CommandResult { exit_code: 3, stdout: "", .. }
  })
}

test "the watcher follows a relocated file at once, and forgets the old one" with scenarios {
  with_museum(() => {
    copy_pottery()
    _ = start_watcher()
    expect outcomes_of(relocate_pottery) == "V linked, U linked"
    save("reports/new/vase.jpg", "a retouched vase")
    move("photos/pottery", "photos/ceramics")
    expect place_of("V") == "reports/new/vase.jpg" and place_of("U") == "reports/new/urn.jpg"
    expect run_ok("scan") == "" and events_of("U").size == 2
  })
}

test "the folders may be spelled in any way, but FROM only by whole names" with scenarios {
  with_museum(() => {
    copy_pottery()
    symlink("/here/photos/pottery", "old")
    symlink("/here/reports/new", "new")
    for from in ["photos/pot", "photos/pottery/vase.jpg", "old", "/photos/pottery"] {
      expect run_command("relocate {from} reports/new")
        is CommandResult { exit_code: 1, stdout: "", .. }
    }

    from = each("/here/photos/pottery/", "./photos//pottery/.", "none/../photos/pottery")
    to = each("/here/reports/new/", "photos/../reports/new", "new")
    expect outcomes_of("relocate {from} {to}") == "V linked, U linked"
    expect place_of("V") == "reports/new/vase.jpg"
  })
}

test "TO has to be a folder in the collection" with scenarios {
  with_museum(() => {
    copy_pottery()
    symlink("/here/home", "reports/way-out")
    for to in ["reports/new/vase.jpg", "reports/none", "home", ".", "reports/way-out"] {
      refused = run_command("relocate photos/pottery {to}")
      expect refused.exit_code == 1 and refused.stdout == "" and refused.stderr != ""
    }

    expect events_of("V").size == 1
  })
}

test "retired references aren't covered, nor those that have arrived inside FROM" with scenarios {
  with_museum(() => {
    copy_pottery()
    _ = run_ok("retire U")
    move("reports/new", "photos/pottery/new")
    inward = "relocate photos/pottery photos/pottery/new"
    expect outcomes_of(inward) == "V linked" and run_command(inward).exit_code == 1
    expect run_command("relocate photos photos").exit_code == 1
    expect outcomes_of("relocate photos/pottery/new photos/pottery") == "V linked"
  })
}

// What can be wrong with V's counterpart, or with V, in the order that it's reported.
table Flaw      | outcome: Str {
  no_file       | "absent"
  symlink       | "absent"
  shut          | "unreadable"
  old_file_shut | "unreadable"
  anothers      | "taken"
  edited_copy   | "differs"
  later_version | "contested"
}

test "a reference gets the first outcome that applies, and is left as it was" with scenarios {
  set_time_limit(120s)
  flaws = [each(Flaw.all), each(Flaw.all)]
  if Int(flaws[0]) > Int(flaws[1]) { return }
  counterpart: Path = "reports/new/vase.jpg"
  with_museum(() => {
    copy_pottery()
    for flaw in reverse flaws {
      match flaw {
        :no_file | :symlink => {
          delete(counterpart)
          if flaw is :symlink { symlink("../vase.jpg", counterpart) }

          write("reports/vase.jpg", "a vase")
        }
        :shut => forbid(counterpart)
        :old_file_shut => forbid("photos/pottery/vase.jpg")
        :anothers => _ = run_ok("link X {counterpart}")
        :edited_copy => write(counterpart, "a vast")
        :later_version => save("photos/pottery/vase.jpg", "a retouched vase")
      }
    }

    (state, history) = (state_of("V"), events_of("V"))
    expect outcomes_of(relocate_pottery) == "V {flaws[0].outcome}, U linked"
    expect state_of("V") == state and events_of("V") == history
  })
}

// What staff may do to a copy that's on offer.
type Handling =
  | edit_in_place
  | save
  | save_with_backup
  | save_slowly
  | remove_and_remake
  | save_privately
  | rename
  | rename_folder_and_save

type Spare { folder: Text = "spare", name: Text = "vase.jpg" }

fn Spare.folder_path(self) -> Path { "photos/{@folder}" }

fn Spare.path(self) -> Path { "{@folder_path()}/{@name}" }

// Leaves the copy with these contents.
fn Spare.handle(edit self, handling: Handling, contents: Str) {
  (path, folder) = (@path(), @folder_path())
  match handling {
    :edit_in_place => write(path, contents)
    :save => save(path, contents)
    :save_with_backup | :save_slowly | :remove_and_remake => {
      if handling is :remove_and_remake { delete(path) } else { move(path, "{path}~") }

      if handling is not :save_with_backup { _ = run_command("scan") }
      write(path, contents)
    }
    :save_privately => {
      save(path, contents)
      forbid(path)
      _ = run_command("scan")
      allow(path)
    }
    :rename => {
      @name = "new {@name}"
      move(path, @path())
      write(@path(), contents)
    }
    :rename_folder_and_save => {
      @folder = "new {@folder}"
      move(folder, @folder_path())
      save(@path(), contents)
    }
  }
}

test "whatever is done to an offer, it's offered as it is now, and a later version counts for good" (
  is_watched: Bool,
  steps: [(Handling, Bool); 3],
) with scenarios {
  set_time_limit(120s)
  with_museum(() => {
    copy_pottery()
    var spare = Spare {}, had_later_version = false
    make_folders(spare.folder_path())
    write(spare.path(), "a vase")
    move("photos/pottery/vase.jpg", "shredded.jpg")
    if is_watched { _ = start_watcher() }
    expect state_of("V") == "in doubt"
    for (handling, is_later) in steps {
      spare.handle(handling, if is_later { "a retouched vase" } else { "a vase" })
      likeness = if is_later { "different contents" } else { "an identical copy" }
      expect run_command("review").stdout.contains("] /here/{spare.path()} ({likeness},")
      had_later_version = had_later_version or is_later
    }

    act(() => io.remove_tree(spare.folder_path()))
    outcome = if had_later_version { "contested" } else { "linked" }
    expect outcomes_of(relocate_pottery) == "V {outcome}, U linked"
  })
}

test "an edit that hasn't been recorded yet counts" with scenarios {
  with_museum(() => {
    copy_pottery()
    is_watched = each(false, true)
    if is_watched { _ = start_watcher() }
    write("photos/pottery/vase.jpg", "a retouched vase")

    // With no birth times, an edit that wasn't watched is a question.
    if not is_watched {
      expect outcomes_of(relocate_pottery) == "V contested, U linked"
      _ = run_ok("choose V photos/pottery/vase.jpg")
    }

    expect outcomes_of(relocate_pottery).starts_with("V differs")
    write("reports/new/vase.jpg", "a retouched vase")
    expect outcomes_of(relocate_pottery) == "V linked"
  })
}

test "a later question doesn't inherit what an earlier one offered" with scenarios {
  with_museum(() => {
    put_report_in_doubt()
    save("reports/one.txt", "mended")
    _ = run_command("scan")
    delete("reports/one.txt")
    _ = run_command("scan")
    _ = run_ok("choose R reports/two.txt")
    write("reports/one.txt", "another report")
    move("reports/two.txt", "shredded.txt")
    write("photos/two.txt", "cracked")
    expect outcomes_of("relocate reports photos") == "R linked"
  })
}

test "references go to one file only if they shared one, whatever the hard links" with scenarios {
  with_museum(() => {
    copy_pottery()
    (was_shared, is_shared) = (each(false, true), each(false, true))
    (twin, twins_copy): (Path, Path) = ("photos/pottery/twin.jpg", "reports/new/twin.jpg")
    if was_shared { hard_link("photos/pottery/vase.jpg", twin) } else { write(twin, "a vase") }
    if is_shared {
      hard_link("reports/new/vase.jpg", twins_copy)
    } else {
      write(twins_copy, "a vase")
    }

    _ = run_ok("link W photos/pottery/vase.jpg")
    _ = run_ok("link T {twin}")
    word = if is_shared and not was_shared { "taken" } else { "linked" }
    expect outcomes_of(relocate_pottery) == "V {word}, U linked, W {word}, T {word}"
  })
}

test "a hard link to the old file isn't taken by those that share it" with scenarios {
  with_museum(() => {
    copy_pottery()
    delete("reports/new/vase.jpg")
    hard_link("photos/pottery/vase.jpg", "reports/new/vase.jpg")
    _ = run_ok("link W reports/new/vase.jpg")
    expect outcomes_of(relocate_pottery) == "V linked, U linked"
  })
}

test "two references that had one path in turn don't both get its counterpart" with scenarios {
  with_museum(() => {
    copy_pottery()
    move("photos/pottery/vase.jpg", "on loan.jpg")
    expect state_of("V") == "in doubt"
    write("photos/pottery/vase.jpg", "a vase")
    _ = run_ok("link W photos/pottery/vase.jpg")
    expect outcomes_of(relocate_pottery) == "V taken, U linked, W taken"
    _ = run_ok("retire W")
    expect outcomes_of(relocate_pottery) == "V linked"
  })
}

test "a copy elsewhere that can't be read doesn't hold a reference back" with scenarios {
  with_museum(() => {
    copy_pottery()
    make_folders("photos/private")
    write("photos/private/vase.jpg", "a vase")
    move("photos/pottery/vase.jpg", "shredded.jpg")
    expect run_command("review").stdout.contains("private/vase.jpg")
    forbid(each("photos/private/vase.jpg", "photos/private"))
    expect outcomes_of(relocate_pottery) == "V linked, U linked"
  })
}

test "the watcher and other commands carry on while a counterpart is being read" with scenarios {
  with_museum(() => {
    copy_pottery()
    is_watched = each(false, true)
    if is_watched { _ = start_watcher() }
    expect main_host().edit_disk(disk => disk.stall("reports/new/urn.jpg"))
    relocator = start_command(relocate_pottery)
    wait(5s)
    _ = run_ok("link N reports/vase.txt")
    if is_watched { save("reports/vase.txt", "mended") }
    expect run_command("scan").exit_code == 0 and relocator.exit_code() is none
    _ = main_host().edit_disk(disk => disk.stall(none))
    expect relocator.wait_for_exit(10s) == 0 and place_of("N") == "reports/vase.txt"
  })
}

table Interruption          | outcome: Str {
  retired                   | "unsettled"
  relinked                  | "unsettled"
  relinked_to_counterpart   | "unsettled"
  retired_and_linked_again  | "unsettled"
  old_file_edited           | "unsettled"
  old_file_saved            | "unsettled"
  old_file_moved            | "unsettled"
  counterpart_edited        | "unsettled"
  counterpart_saved_as_is   | "unsettled"
  counterpart_removed       | "unsettled"
  counterpart_shut          | "unsettled"
  counterpart_linked        | "taken"
  old_file_shut             | "unreadable"
  old_listed_folder_shut    | "linked"
  another_reference_retired | "linked"
}

test "what happens to a reference before the save is taken into account" with scenarios {
  set_time_limit(120s)
  (old_file, counterpart): (Path, Path) = ("photos/pottery/vase.jpg", "reports/new/vase.jpg")
  with_museum(() => {
    copy_pottery()
    if each(false, true) { _ = start_watcher() }
    interruption = each(Interruption.all)
    outcomes = outcomes_with(() => {
      match interruption {
        :retired => _ = run_ok("retire V")
        :relinked => _ = run_ok("link V reports/vase.txt --replace")
        :relinked_to_counterpart => _ = run_ok("link V {counterpart} --replace")
        :retired_and_linked_again => _ = ["retire V", "link V {old_file}"].map(line => run_ok(line))
        :old_file_edited => write(old_file, "a vast")
        :old_file_saved => save(old_file, "a retouched vase")
        :old_file_moved => move(old_file, "photos/vase.jpg")
        :counterpart_edited => write(counterpart, "a vast")
        :counterpart_saved_as_is => save(counterpart, "a vase")
        :counterpart_removed => delete(counterpart)
        :counterpart_shut => forbid(counterpart)
        :counterpart_linked => _ = run_ok("link X {counterpart}")
        :old_file_shut => forbid(old_file)
        :old_listed_folder_shut => forbid("photos")
        :another_reference_retired => _ = run_ok("retire R")
      }

      wait(each(0s, 3s))  // The watcher has recorded it, or hasn't yet.
    })

    expect outcomes == "V {interruption.outcome}, U linked"
    expect events_of("V").has("relocated by the registrar") == (interruption.outcome == "linked")
  })
}

test "wherever a later version is, it isn't left behind for being shut away" with scenarios {
  set_time_limit(120s)
  (state, folder): (Str, Path) = each(
    ("found", "photos/pottery"),
    ("missing", "photos/pottery"),
    ("in doubt", "photos/pottery"),
    ("in doubt", "photos/pottery.bak"),
    ("in doubt", "photos/pottery/filed"),
  )

  later: Path = "{folder}/vase.jpg"
  with_museum(() => {
    copy_pottery()
    _ = run_ok("retire U")
    make_folders(folder)
    if folder.display().ends_with(".bak") {
      move("photos/pottery/vase.jpg", later)
    } else if state != "found" {
      move("photos/pottery/vase.jpg", "shredded.jpg")
      if folder.display().ends_with("filed") { write(later, "a vase") }
    }

    if state == "missing" { move("reports/new/vase.jpg", "in transit.jpg") }
    expect state_of("V") == state
    if state == "missing" { write("reports/new/vase.jpg", "a vase") }
    if each(false, true) { _ = start_watcher() }
    shut = each(later, folder)
    outcomes = if each(false, true) {
      outcomes_with(() => save_and_shut(later, shut))
    } else {
      save_and_shut(later, shut)
      outcomes_of(relocate_pottery)
    }

    expect outcomes == "V unreadable"
    allow(shut)
    expect outcomes_of(relocate_pottery) is "V differs" | "V contested"
  })
}

test "a reference in doubt is unsettled by its old file, and not by another copy" with scenarios {
  with_museum(() => {
    copy_pottery()
    move("photos/pottery", each("photos/pottery.bak", "on loan"))
    if each(false, true) { _ = start_watcher() }
    is_set_aside = run_command("review").stdout.contains("pottery.bak")
    is_remade = not is_set_aside or each(false, true)
    outcomes = outcomes_with(() => {
      make_folders("photos/pottery")
      write(
        if is_remade { "photos/pottery/vase.jpg" } else { "photos/pottery.bak/vase.jpg" },
        "new",
      )
      write("photos/spare urn.jpg", "an urn")
      wait(each(0s, 3s))
    })

    expect outcomes == "V unsettled, U linked"
  })
}

test "an old file that never settles keeps its reference" with scenarios {
  with_museum(() => {
    copy_pottery()
    if each(false, true) { _ = start_watcher() }
    write("photos/pottery/vase.jpg", "draft")
    relocator = start_command(relocate_pottery)
    while relocator.exit_code() is none {
      write("photos/pottery/vase.jpg", "draft")
      wait(300ms)
    }

    expect relocator.stdout().starts_with("V\tunsettled\t") and relocator.exit_code() == 3
  })
}

test "a counterpart that's written at any moment is never called unreadable" with scenarios {
  set_time_limit(120s)
  with_museum(() => {
    copy_pottery()
    _ = run_ok("retire U")
    operation = each(1..=160)
    (result, rewrite) = sim.pause_at_file_operation(
      operation,
      1m,
      () => run_command(relocate_pottery),
      _ => scenarios.write_file("reports/new/vase.jpg", "a retouched vase"),
    )

    if operation == 160 { expect rewrite is none }  // So no operation was left out.
    expect outcomes_in(result) is "V differs" | "V unsettled" | "V linked"
  })
}

test "of two relocations at once, only one links a reference" with scenarios {
  with_museum(() => {
    copy_pottery()
    outcomes = outcomes_with(() => { expect outcomes_of(relocate_pottery) == "V linked, U linked" })
    expect outcomes == "V unsettled, U unsettled" and events_of("V").size == 2
  })
}

test "a crash leaves all of a relocation's links, or none" with scenarios {
  set_time_limit(120s)
  with_museum(() => {
    copy_pottery()

    // A read that fails makes just one counterpart unreadable, so the next test has those.
    check_all_or_nothing(relocate_pottery, reads: ["list"], except: [:error])
  })
}

test "a failing disk loses no link that a relocation has reported" with scenarios {
  set_time_limit(120s)
  with_museum(() => {
    copy_pottery()
    _ = run_ok("retire U")
    check_all_or_nothing(relocate_pottery, reads: ["list"])
  })
}
