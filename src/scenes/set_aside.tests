// Backup folders and the trash.
import server/scenarios { run_command }
import ../main {
  link_all, make_folders, move, place_of, run_ok, save, start_watcher, state_of, with_museum, write,
}

table Shelf | folder: Str | is_set_aside: Bool {
  finds     | "Trash"     | false
  originals | "_original" | false
  outdated  | "site.old"  | true
  shouted   | "site.OLD"  | true
  bin       | "@Recycle"  | true
}

test "however a file gets into the trash, she's asked and can choose it" with scenarios {
  set_time_limit(120s)
  (was, binned): (Path, Path) = ("photos/pottery/vase.jpg", "reports/.Trash/pottery/vase.jpg")
  with_museum(() => {
    link_all()
    way = each("alone", "with its folder", "after going missing")
    make_folders("reports/.Trash")
    if way != "with its folder" { make_folders("reports/.Trash/pottery") }
    is_watched = each(false, true)
    if is_watched { _ = start_watcher() }
    if way == "alone" {
      move(was, binned)
    } else if way == "with its folder" {
      move("photos/pottery", "reports/.Trash/pottery")
    } else {
      move(was, "on loan.jpg")
      expect state_of("V") == "missing"
      move("on loan.jpg", binned)
    }

    is_asked_first = each(false, true)
    if is_asked_first { expect state_of("V") == "in doubt" }
    is_in_sight = is_asked_first or (is_watched and way != "after going missing")
    match each("left alone", "edited", "saved with a backup", "saved", "replaced") {
      "edited" => write(binned, "a retouched vase")
      "saved with a backup" => {
        move(binned, "{binned}~")
        write(binned, "a retouched vase")
      }
      "saved" if is_in_sight => save(binned, "a retouched vase")  // Else no trace would be left.
      "replaced" => {
        make_folders("photos/pottery")
        write(was, "another vase")
        expect run_command("review").stdout.contains("may be  [1] /here/{was} (")
      }
      else => {}
    }

    expect state_of("V") == "in doubt"
    _ = run_ok("choose V {binned}")
    expect place_of("V") == binned.display()
  })
}

test "she's asked just when a move adds a backup folder or the trash to the path" (
  is_watched: Bool,
  moves: [[Shelf?; 2]; 4],
) with scenarios {
  with_museum(() => {
    // Neither the listed folder's name counts, nor the file's.
    write("home/folders.json", `{"folders": ["/here/site.old"]}`)
    move("reports", "site.old")
    var path: Path = "site.old/vase.orig", above = List<Shelf>()
    move("site.old/vase.txt", path)
    _ = run_ok("link R {path}")
    if is_watched { _ = start_watcher() }
    for drawn in moves {
      shelves = drawn.filter_map(shelf => shelf)
      var folder: Path = "site.old"
      for shelf in shelves { folder = "{folder}/{shelf.folder}" }
      make_folders(folder)
      move(replace(edit path, "{folder}/vase.orig"), path)
      if shelves.any(shelf => shelf.is_set_aside and not above.has(shelf)) {
        expect run_command("review").stdout.lines().first()
          == "R is in doubt: the file is now in a backup folder or the trash"
        _ = run_ok("choose R {path}")
      }

      expect place_of("R") == path.display()
      above = shelves
    }
  })
}
