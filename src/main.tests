// These tests run the real main on a simulated machine, whose disk keeps no birth times. The
// scripts in test/ use a real disk.
import file_details
import io
import sim
import tasks
import ./ledger { Finding }
import ./matching
import ./names
import ./staff
import server/scenarios {
  CommandResult, HostProcess, check_all_or_nothing, check_concurrent, main_host, run_command,
  start_command, wait,
}

// Setting the scene

pub fn with_museum(scene: fn()) {
  scenarios.run(
    main,
    autostart: false,
    settings: ["CATALOG_HOME=home"],
    files: [
      ("home/folders.json", `{"folders": ["/here/photos", "/here/reports"]}`),
      ("photos/pottery/vase.jpg", "a vase"),
      ("photos/pottery/urn.jpg", "an urn"),
      ("reports/vase.txt", "cracked"),
      ("elsewhere.txt", "not the museum's"),
    ],
    scene,
  )
}

pub fn link_all() {
  for link in ["V photos/pottery/vase.jpg", "U photos/pottery/urn.jpg", "R reports/vase.txt"] {
    _ = run_ok("link {link}")
  }

  wait(2s)
}

pub fn start_watcher() -> HostProcess {
  watcher = start_command("watch")
  wait(2s)
  watcher
}

// Leaves the report with two copies and no original.
pub fn put_report_in_doubt() {
  link_all()
  for name in ["one", "two"] { write("reports/{name}.txt", "cracked") }
  move("reports/vase.txt", "shredded.txt")
  expect run_command("scan").exit_code == 3
}

// What staff do

// Does something to the files, as a member of staff.
pub fn act(action: fn() fails io.Error) {
  main_host().run_function(() => action() catch e { panic("{e}") })
}

// The scene's own `write_file` won't do, since its events can come after those of later changes.
pub fn write(path: Path, contents: Str) {
  act(() => { expect Fs.write(path, contents) is :done })
}

pub fn save(path: Path, contents: Str) { act(() => io.save(path, contents)) }
pub fn move(from: Path, to: Path) { act(() => io.rename(from, to)) }
pub fn delete(path: Path) { act(() => io.remove(path)) }
pub fn make_folders(path: Path) { act(() => io.make_folders(path)) }

pub fn exchange(first: Path, second: Path) {
  act(() => { _ = io.swap(first, second) })
}

pub fn hard_link(from: Path, at: Path) { act(() => file_details.make_hard_link(from, at)) }
pub fn symlink(target: Path, at: Path) { act(() => file_details.make_symlink(target, at)) }

pub type Writing = in_place | swapped_in | with_backup

pub fn rewrite(path: Path, contents: Str, writing: Writing) {
  if writing is :with_backup { move(path, "{path}~") }
  if writing is :swapped_in { save(path, contents) } else { write(path, contents) }
}

pub fn set_mode(path: Path, mode: Int) { act(() => file_details.chmod(path, mode)) }
pub fn forbid(path: Path) { set_mode(path, 0) }
pub fn allow(path: Path) { set_mode(path, 0o755) }

pub fn fill_disk() { main_host().edit_disk(disk => disk.free_bytes = 0) }
pub fn free_disk() { main_host().edit_disk(disk => disk.free_bytes = 1_000_000) }

// What the registrar is told

pub fn run_ok(arguments: Str) -> Text {
  result = run_command(arguments)
  expect result.exit_code == 0 and result.stderr == ""
  result.stdout
}

pub fn place_of(reference: Str) -> Text { run_ok("where {reference}").trim().trim_prefix("/here/") }

pub fn state_of(reference: Str) -> Text {
  line = run_command("list").stdout.lines().first_where(line => line.starts_with("{reference}\t"))
  copy (line?.split('\t').get(1) else panic("{reference} is listed"))
}

pub fn events_of(reference: Str) -> List<Text> {
  run_ok("history {reference}").lines().map(line => copy names.name_of(line.replace("\t", "/")))
}

test "a path isn't given out once another file has it" with scenarios {
  with_museum(() => {
    _ = run_ok("link V photos/pottery/vase.jpg")
    move("photos/pottery/urn.jpg", "photos/pottery/vase.jpg")
    expect run_command("where V") is CommandResult { exit_code: 3, stdout: "", .. }
  })
}

test "a scan follows what was renamed and moved while nothing watched" with scenarios {
  with_museum(() => {
    link_all()
    move("photos/pottery/urn.jpg", "reports/amphora.jpg")
    move("photos/pottery", "photos/ceramics")
    expect run_ok("scan").lines().size == 2 and run_ok("scan") == ""
    expect place_of("V") == "photos/ceramics/vase.jpg" and place_of("U") == "reports/amphora.jpg"
    expect events_of("V")[1..] == ["moved with its folder (matched by inode)"]
  })
}

test "where scans by itself, and follows two files that have swapped names" with scenarios {
  with_museum(() => {
    link_all()
    exchange("photos/pottery/vase.jpg", "photos/pottery/urn.jpg")

    expect place_of("V") == "photos/pottery/urn.jpg" and place_of("U") == "photos/pottery/vase.jpg"
  })
}

test "a save that left a backup is recognized afterward" with scenarios {
  with_museum(() => {
    link_all()
    move("reports/vase.txt", "reports/vase.txt~")
    write("reports/vase.txt", "mended")
    expect place_of("R") == "reports/vase.txt"
    expect events_of("R")[1..] == ["saved as a new file, which left the old one as a backup"]
  })
}

test "a file that leaves the collection is missing until it comes back" with scenarios {
  with_museum(() => {
    link_all()
    move("reports/vase.txt", "on loan.txt")
    expect run_command("scan").exit_code == 3
    expect run_command("where R").stderr == "R is missing; it was last at /here/reports/vase.txt\n"
    move("on loan.txt", "photos/returned.txt")
    expect place_of("R") == "photos/returned.txt"
  })
}

// Saves a move that only an earlier release would have followed.
fn record_move(reference: Str, path: Str, basis: matching.Basis) {
  opened = Collection.new(["/here/photos"]).open(path) else panic("the file has been put there")
  verdict: matching.Verdict = :follow(opened.read(), basis)
  _ = Store.open("home/saved").change((edit saved) => {
    examined = saved.links[reference]
    saved.apply(Finding { reference, examined, verdict, candidates: [] }, Clock.now())
  })
}

test "a link that was moved by copying keeps its file and its history" with scenarios {
  with_museum(() => {
    link_all()
    write("photos/vase.jpg", "a vase")
    delete("photos/pottery/vase.jpg")
    act(() => record_move("V", "/here/photos/vase.jpg", :only_copy) catch e { panic("{e}") })
    expect run_ok("scan") == "" and place_of("V") == "photos/vase.jpg"
    expect events_of("V") == [
      "linked by the registrar",
      "moved by copying: the only file with the same name, time and contents",
    ]
  })
}

test "a link that was followed into a backup folder stays found, and goes with it" with scenarios {
  with_museum(() => {
    _ = run_ok("link V photos/pottery/vase.jpg")
    move("photos/pottery", "photos/pottery.bak")
    act(() => record_move("V", "/here/photos/pottery.bak/vase.jpg", :same_file) catch e {
      panic("{e}")
    })

    if each(false, true) { _ = start_watcher() }
    expect run_ok("scan") == "" and place_of("V") == "photos/pottery.bak/vase.jpg"
    expect events_of("V") == ["linked by the registrar", "moved with its folder (matched by inode)"]
    make_folders("photos/archive")
    move("photos/pottery.bak", "photos/archive/pottery.bak")
    expect place_of("V") == "photos/archive/pottery.bak/vase.jpg"
  })
}

test "a crash during a scan loses no link" with scenarios {
  set_time_limit(120s)
  with_museum(() => {
    link_all()
    move("photos/pottery", "photos/ceramics")
    check_all_or_nothing("scan", reads: ["list"])
  })
}

// `misled` is how many references should have met the limits in README.md, if that's known.
fn reorganize(steps: [staff.Step], misled: Int? = none) {
  with_museum(() => {
    var museum = staff.Museum.open()
    for step in steps { museum.take_step(step) }
    museum.check()
    expect misled is none or misled == museum.misled.size
  })
}

test "whatever staff do, no reference is on the wrong file" (steps: List<staff.Step>)
    with scenarios {
  reorganize(steps)
}

test "the watcher follows any mix of renames and saves" (steps: List<staff.Step>) with scenarios {
  reorganize(steps.filter(step => step is not :upset(_)), misled: 0)
}

test "a save isn't doubted because another file changes while it's being read" with scenarios {
  steps: List<staff.Step> = [
    :check,
    :pause,
    :rename_folder(0),
    :save(0, :sets_backup_aside),
    :lunch,
    :rename(1, 5),
    :save(0, :keeps_versions),
    :lunch,
    :save(5, :deletes_document),
    :save(0, :deletes_document),
    :lunch,
    :save(0, :swaps_draft_in),
    :lunch,
    :save(0, :keeps_versions),
    :save(0, :sets_backup_aside),
  ]

  reorganize(steps, misled: 0)
}

const stop_watching: staff.Step = :upset(:kill_or_start_watcher)

test "with no watcher, a mix of renames and saves misleads only as README.md says" (
  steps: List<staff.Step>,
) with scenarios {
  reorganize([stop_watching] + steps.filter(step => step != stop_watching))
}

test "each unwatched save is tried with a move, and a newcomer in the old place" with scenarios {
  set_time_limit(120s)
  editor = each(staff.Editor.all)
  before: List<staff.Step> = each([], [:rename(0, 2)])
  place: staff.Place = if before.is_empty() { 0 } else { 2 }
  after: List<staff.Step> = each([], [:rename(place, 5)], [:rename_folder(0)])
  newcomer: List<staff.Step> =
    each([], [:rename(1, 0)], [:rename(4, 0)], [:upset(:create(0))], [:lunch, :upset(:create(0))])

  reorganize([stop_watching] + before + [:save(place, editor)] + after + newcomer)
}

test "the limits are real, and the watcher lifts them" with scenarios {
  steps: List<staff.Step> = each(
    [:save(0, :keeps_versions), :rename(0, 2)],
    [:rename(0, 2), :save(2, :keeps_versions)],
    [:save(0, :sets_backup_aside), :rename(0, 2), :upset(:create(0))],
  )

  is_watched = each(false, true)
  if is_watched {
    reorganize(steps, misled: 0)
  } else {
    reorganize([stop_watching] + steps, misled: 1)
  }
}

test "a saved document is a question too, if it's copied to where another was" with scenarios {
  with_museum(() => {
    var museum = staff.Museum.open()
    steps: List<staff.Step> = [
      stop_watching,
      :upset(:delete(0)),
      :save(1, :sets_backup_aside),
      :upset(:duplicate(1, 0)),
    ]
    for step in steps { museum.take_step(step) }
    museum.check()
    expect state_of("0") == "in doubt" and state_of("1") == "in doubt"
  })
}

test "a copy of the recorded version, put in its place, counts as a restore" with scenarios {
  reorganize([
    :upset(:kill_or_start_watcher),
    :upset(:duplicate(0, 2)),
    :save(0, :swaps_draft_in),
    :rename(0, 5),
    :rename(2, 0),
  ])
}

test "a copy isn't a restore while the edited original may be elsewhere" with scenarios {
  start: List<staff.Step> = each([], [stop_watching])
  reorganize(start + [:upset(:duplicate(0, 2)), :upset(:exchange(0, 2)), :save(2, :in_place)])
}

test "nor is it one once the watcher has seen the document go on elsewhere" with scenarios {
  steps: List<staff.Step> = each(
    [:save(0, :swaps_draft_in), :rename(0, 5), :upset(:duplicate(2, 0))],
    [:rename(0, 5), :upset(:duplicate(2, 0)), :save(5, :swaps_draft_in)],
    [:save(0, :swaps_draft_in), :upset(:exchange(0, 2))],
    [:upset(:exchange(0, 2)), :save(2, :swaps_draft_in)],
  )

  copy_it: List<staff.Step> = [:upset(:duplicate(0, 2))]
  reorganize(copy_it + steps)
}

test "however a file gets into the trash, she's asked and can choose it" with scenarios {
  set_time_limit(120s)
  (was, binned): (Path, Path) = ("photos/pottery/vase.jpg", "reports/.Trash/pottery/vase.jpg")
  with_museum(() => {
    link_all()
    way = each("alone", "with its folder", "after going missing")
    make_folders("reports/.Trash")
    if way != "with its folder" { make_folders("reports/.Trash/pottery") }
    is_watched = each(false, true)
    if is_watched { _ = start_watcher() }
    if way == "alone" {
      move(was, binned)
    } else if way == "with its folder" {
      move("photos/pottery", "reports/.Trash/pottery")
    } else {
      move(was, "on loan.jpg")
      expect state_of("V") == "missing"
      move("on loan.jpg", binned)
    }

    is_asked_first = each(false, true)
    if is_asked_first { expect state_of("V") == "in doubt" }
    is_in_sight = is_asked_first or (is_watched and way != "after going missing")
    match each("left alone", "edited", "saved with a backup", "saved", "replaced") {
      "edited" => write(binned, "a retouched vase")
      "saved with a backup" => {
        move(binned, "{binned}~")
        write(binned, "a retouched vase")
      }
      "saved" if is_in_sight => save(binned, "a retouched vase")  // Else no trace would be left.
      "replaced" => {
        make_folders("photos/pottery")
        write(was, "another vase")
        expect run_command("review").stdout.contains("may be  [1] /here/{was} (")
      }
      else => {}
    }

    expect state_of("V") == "in doubt"
    _ = run_ok("choose V {binned}")
    expect place_of("V") == binned.display()
  })
}

table Shelf | folder: Str | is_set_aside: Bool {
  finds     | "Trash"     | false
  originals | "_original" | false
  outdated  | "site.old"  | true
  shouted   | "site.OLD"  | true
  bin       | "@Recycle"  | true
}

test "she's asked just when a move adds a backup folder or the trash to the path" (
  is_watched: Bool,
  moves: [[Shelf?; 2]; 4],
) with scenarios {
  with_museum(() => {
    // Neither the listed folder's name counts, nor the file's.
    write("home/folders.json", `{"folders": ["/here/site.old"]}`)
    move("reports", "site.old")
    var path: Path = "site.old/vase.orig", above = List<Shelf>()
    move("site.old/vase.txt", path)
    _ = run_ok("link R {path}")
    if is_watched { _ = start_watcher() }
    for drawn in moves {
      shelves = drawn.filter_map(shelf => shelf)
      var folder: Path = "site.old"
      for shelf in shelves { folder = "{folder}/{shelf.folder}" }
      make_folders(folder)
      move(replace(edit path, "{folder}/vase.orig"), path)
      if shelves.any(shelf => shelf.is_set_aside and not above.has(shelf)) {
        expect run_command("review").stdout.lines().first()
          == "R is in doubt: the file is now in a backup folder or the trash"
        _ = run_ok("choose R {path}")
      }

      expect place_of("R") == path.display()
      above = shelves
    }
  })
}
