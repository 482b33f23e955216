// These tests run the real main on a simulated machine, whose disk keeps no birth times. The
// scripts in test/ use a real disk.
import file_details
import io
import sim
import tasks
import ./ledger { Finding }
import ./matching
import ./names
import ./staff
import server/scenarios {
  CommandResult, HostProcess, check_all_or_nothing, check_concurrent, main_host, run_command,
  start_command, wait,
}

// Setting the scene

pub fn with_museum(scene: fn()) {
  scenarios.run(
    main,
    autostart: false,
    settings: ["CATALOG_HOME=home"],
    files: [
      ("home/folders.json", `{"folders": ["/here/photos", "/here/reports"]}`),
      ("photos/pottery/vase.jpg", "a vase"),
      ("photos/pottery/urn.jpg", "an urn"),
      ("reports/vase.txt", "cracked"),
      ("elsewhere.txt", "not the museum's"),
    ],
    scene,
  )
}

pub fn link_all() {
  for link in ["V photos/pottery/vase.jpg", "U photos/pottery/urn.jpg", "R reports/vase.txt"] {
    _ = run_ok("link {link}")
  }

  wait(2s)
}

pub fn start_watcher() -> HostProcess {
  watcher = start_command("watch")
  wait(2s)
  watcher
}

// Leaves the report with two copies and no original.
pub fn put_report_in_doubt() {
  link_all()
  for name in ["one", "two"] { write("reports/{name}.txt", "cracked") }
  move("reports/vase.txt", "shredded.txt")
  expect run_command("scan").exit_code == 3
}

// What staff do

// Does something to the files, as a member of staff.
pub fn act(action: fn() fails io.Error) {
  main_host().run_function(() => action() catch e { panic("{e}") })
}

// The scene's own `write_file` won't do, since its events can come after those of later changes.
pub fn write(path: Path, contents: Str) {
  act(() => { expect Fs.write(path, contents) is :done })
}

pub fn save(path: Path, contents: Str) { act(() => io.save(path, contents)) }
pub fn move(from: Path, to: Path) { act(() => io.rename(from, to)) }
pub fn delete(path: Path) { act(() => io.remove(path)) }
pub fn make_folders(path: Path) { act(() => io.make_folders(path)) }

pub fn exchange(first: Path, second: Path) {
  act(() => { _ = io.swap(first, second) })
}

pub fn hard_link(from: Path, at: Path) { act(() => file_details.make_hard_link(from, at)) }
pub fn symlink(target: Path, at: Path) { act(() => file_details.make_symlink(target, at)) }

pub type Writing = in_place | swapped_in | with_backup

pub fn rewrite(path: Path, contents: Str, writing: Writing) {
  if writing is :with_backup { move(path, "{path}~") }
  if writing is :swapped_in { save(path, contents) } else { write(path, contents) }
}

pub fn set_mode(path: Path, mode: Int) { act(() => file_details.chmod(path, mode)) }
pub fn forbid(path: Path) { set_mode(path, 0) }
pub fn allow(path: Path) { set_mode(path, 0o755) }

pub fn fill_disk() { main_host().edit_disk(disk => disk.free_bytes = 0) }
pub fn free_disk() { main_host().edit_disk(disk => disk.free_bytes = 1_000_000) }

// What the registrar is told

pub fn run_ok(arguments: Str) -> Text {
  result = run_command(arguments)
  expect result.exit_code == 0 and result.stderr == ""
  result.stdout
}

pub fn place_of(reference: Str) -> Text { run_ok("where {reference}").trim().trim_prefix("/here/") }

pub fn state_of(reference: Str) -> Text {
  line = run_command("list").stdout.lines().first_where(line => line.starts_with("{reference}\t"))
  copy (line?.split('\t').get(1) else panic("{reference} is listed"))
}

pub fn events_of(reference: Str) -> List<Text> {
  run_ok("history {reference}").lines().map(line => copy names.name_of(line.replace("\t", "/")))
}

test "a path isn't given out once another file has it" with scenarios {
  with_museum(() => {
    _ = run_ok("link V photos/pottery/vase.jpg")
    move("photos/pottery/urn.jpg", "photos/pottery/vase.jpg")
    expect run_command("where V") is CommandResult { exit_code: 3, stdout: "", .. }
  })
}

test "a scan follows what was renamed and moved while nothing watched" with scenarios {
  with_museum(() => {
    link_all()
    move("photos/pottery/urn.jpg", "reports/amphora.jpg")
    move("photos/pottery", "photos/ceramics")
    expect run_ok("scan").lines().size == 2 and run_ok("scan") == ""
    expect place_of("V") == "photos/ceramics/vase.jpg" and place_of("U") == "reports/amphora.jpg"
    expect events_of("V")[1..] == ["moved with its folder (matched by inode)"]
  })
}

test "where scans by itself, and follows two files that have swapped names" with scenarios {
  with_museum(() => {
    link_all()
    exchange("photos/pottery/vase.jpg", "photos/pottery/urn.jpg")

    expect place_of("V") == "photos/pottery/urn.jpg" and place_of("U") == "photos/pottery/vase.jpg"
  })
}

test "a save that left a backup is recognized afterward" with scenarios {
  with_museum(() => {
    link_all()
    move("reports/vase.txt", "reports/vase.txt~")
    write("reports/vase.txt", "mended")
    expect place_of("R") == "reports/vase.txt"
    expect events_of("R")[1..] == ["saved as a new file, which left the old one as a backup"]
  })
}

test "a file that leaves the collection is missing until it comes back" with scenarios {
  with_museum(() => {
    link_all()
    move("reports/vase.txt", "on loan.txt")
    expect run_command("scan").exit_code == 3
    expect run_command("where R").stderr == "R is missing; it was last at /here/reports/vase.txt\n"
    move("on loan.txt", "photos/returned.txt")
    expect place_of("R") == "photos/returned.txt"
  })
}

test "links on an unplugged disk are left alone, and the rest still work" with scenarios {
  with_museum(() => {
    link_all()
    move("reports", "unplugged")
    move("photos/pottery", "photos/ceramics")
    expect run_command("scan").exit_code == 3 and place_of("V") == "photos/ceramics/vase.jpg"
    expect run_command("where R").exit_code == 1
    move("unplugged", "reports")
    expect place_of("R") == "reports/vase.txt" and events_of("R").size == 1
  })
}

test "the watcher follows saves, edits and moves, which a scan alone couldn't" with scenarios {
  with_museum(() => {
    watcher = start_watcher()
    link_all()
    save("reports/vase.txt", "mended")
    write("photos/pottery/vase.jpg", "a retouched vase")
    move("photos/pottery", "reports/ceramics")
    expect place_of("R") == "reports/vase.txt" and place_of("V") == "reports/ceramics/vase.jpg"
    expect events_of("R")[1..] == ["saved as a new file, seen as it happened"]
    expect events_of("V")[1..] == ["moved with its folder (seen as it happened)", "edited in place"]
    expect watcher.stdout().lines().size == 4
  })
}

// Makes the listed folder reports a symbolic link to one on another disk.
fn keep_reports_on_a_disk() {
  make_folders("disk")
  move("reports", "disk/reports")
  symlink("/here/disk/reports", "reports")
}

test "links behind a symbolic link to an unplugged disk are left alone" with scenarios {
  with_museum(() => {
    keep_reports_on_a_disk()
    link_all()
    move("disk", "unplugged")
    _ = start_watcher()
    move("unplugged", "disk")
    expect run_ok("scan") == "" and place_of("R") == "disk/reports/vase.txt"
    expect events_of("R").size == 1
  })
}

test "however a listed folder is out of reach, its links wait and the rest work" with scenarios {
  with_museum(() => {
    keep_reports_on_a_disk()
    link_all()
    watched_from = each("never", "before", "meanwhile")
    if watched_from == "before" { _ = start_watcher() }
    is_shut = each(false, true)
    if is_shut { forbid("disk") } else { move("disk", "unplugged") }
    if watched_from == "meanwhile" { _ = start_watcher() }
    expect state_of("R") == "unreadable" and place_of("V") == "photos/pottery/vase.jpg"

    if is_shut { allow("disk") } else { move("unplugged", "disk") }
    expect run_ok("scan") == "" and events_of("R").size == 1
    move("disk/reports/vase.txt", "disk/reports/1921.4.txt")
    expect place_of("R") == "disk/reports/1921.4.txt"
  })
}

test "a file is linked by the folder's listed path or by its real one" with scenarios {
  with_museum(() => {
    keep_reports_on_a_disk()
    path = each("/here/reports/vase.txt", "/here/disk/reports/vase.txt")
    expect run_command(each("import", "link R {path}"), input: "R\t{path}").exit_code == 0
    expect place_of("R") == "disk/reports/vase.txt"
  })
}

test "a save right after the link is seen" with scenarios {
  with_museum(() => {
    _ = start_watcher()
    _ = run_ok("link R reports/vase.txt")
    save("reports/vase.txt", "mended")
    expect place_of("R") == "reports/vase.txt"
  })
}

// Does what a link command has done if it's killed just after its save.
fn link_without_telling(reference: Reference, path: Str) {
  act(() => {
    {
      opened = Collection.new(["/here/reports"]).open(path) else panic("the scene has it")
      file = opened.read()
      _ = Store.open("home/saved")
        .change((edit saved) => saved.confirm(reference, file, Clock.now()))
    } catch e {
      panic("{e}")
    }
  })
}

test "the watcher's regular check takes up a link that it wasn't told of" with scenarios {
  with_museum(() => {
    _ = start_watcher()
    link_without_telling("R", "/here/reports/vase.txt")
    wait(11m)
    save("reports/vase.txt", "mended")
    expect place_of("R") == "reports/vase.txt"
  })
}

test "any full check reads the ledger, and one that can't doesn't end the watcher" with scenarios {
  set_time_limit(120s)
  with_museum(() => {
    watcher = start_watcher()
    link_without_telling("R", "/here/reports/vase.txt")
    is_asked = each(false, true)
    for mode in [0, 0o644] {
      set_mode("home/saved/ledger", mode)
      if is_asked { _ = run_command("scan") } else { wait(10.1m) }
    }

    save("reports/vase.txt", "mended")
    expect watcher.exit_code() is none and place_of("R") == "reports/vase.txt"
  })
}

test "a file that never settles doesn't hold up the others" with scenarios {
  with_museum(() => {
    link_all()
    watcher = start_watcher()
    move("photos/pottery/vase.jpg", "photos/amphora.jpg")
    for count in 0..10 {
      write("reports/vase.txt", "draft {count}")
      wait(300ms)
    }

    expect watcher.stdout().starts_with("V\t") and watcher.stdout().lines().size == 1
  })
}

test "a stream of new files doesn't hold up a question" with scenarios {
  with_museum(() => {
    link_all()
    watcher = start_watcher()
    move("photos/pottery/urn.jpg", "photos/pottery/vase.jpg")
    for _ in 0..300 {
      act(() => io.save("reports/upload.txt", "more", durable: false))
      wait(10ms)
    }

    expect watcher.stdout().count("in doubt") == 1
  })
}

test "whatever becomes of a file is recorded while others are being saved" with scenarios {
  set_time_limit(120s)
  with_museum(() => {
    link_all()
    watcher = start_watcher()
    move("reports/vase.txt", "shredded.txt")
    (newcomer, news): (Path, Str) =
      each(("outside.txt", "went missing"), ("reports/copy.txt", "in doubt"))

    write(newcomer, "cracked")
    drafts: List<Path> = each([], ["photos/.draft"], ["photos/.draft", "reports/upload.part"])
    names_in_turn: List<Path> = drafts + ["reports/upload"]
    for _ in 0..300 {
      write(names_in_turn[0], "more")
      for at, draft in drafts {
        act(() => io.rename(draft, names_in_turn[at + 1], durable: false))
      }

      wait(10ms)
    }

    expect watcher.stdout().count(news) == 1
  })
}

test "the watcher notices a missing file's return" with scenarios {
  with_museum(() => {
    link_all()
    watcher = start_watcher()
    move("photos/pottery", "on loan")
    wait(3s)
    move("on loan", "photos/returned")
    wait(3s)
    expect watcher.stdout().count("went missing") == 2
      and watcher.stdout().count("found again") == 2
  })
}

test "a watcher that's stopped records the save that it has just seen" with scenarios {
  with_museum(() => {
    link_all()
    watcher = start_watcher()
    expect run_command("watch").stderr == "catalog: a watcher is running already\n"
    save("reports/vase.txt", "mended")
    watcher.signal(:term)
    expect watcher.wait_for_exit(10s) == 0
    expect place_of("R") == "reports/vase.txt"
  })
}

test "a watcher with a full disk keeps what it has seen until it can be saved" with scenarios {
  with_museum(() => {
    link_all()
    watcher = start_watcher()
    save("reports/vase.txt", "mended")
    fill_disk()
    wait(5s)
    expect watcher.stderr().contains("the ledger wasn't saved")
    free_disk()
    expect place_of("R") == "reports/vase.txt"
  })
}

test "links made at once beside a busy watcher are all kept" with scenarios {
  with_museum(() => {
    link_all()
    _ = start_watcher()
    move("photos/pottery", "photos/ceramics")
    wait(each(0s, 1s, 1.2s))
    _ = tasks.map(["A", "B", "C"], reference => run_ok("link {reference} reports/vase.txt"))
    save("reports/vase.txt", "mended")
    for reference in ["A", "B", "C", "R"] { expect place_of(reference) == "reports/vase.txt" }
    expect place_of("V") == "photos/ceramics/vase.jpg"
  })
}

type Stray = text | binary | unreadable | folder | pipe | symlink

type Mishap =
  | stray(Stray, is_named_as_request: Bool)
  | folder_removed
  | folder_is_a_file_for_a_while
  | folder_is_shut_for_a_while(can_be_read: Bool)

fn requests() -> Path { "home/saved/requests" }

fn leave_stray(stray: Stray, path: Path) {
  match stray {
    :text | :unreadable => write(path, "a note")
    :binary => act(() => io.save(path, [0xff, 0xfe]))
    :folder => make_folders("{path}/thumbnails")
    :pipe => act(() => file_details.make_pipe(path, 0o644))
    :symlink => symlink("/here/reports", path)
  }

  if stray is :unreadable { forbid(path) }
}

fn befall(mishap: Mishap, number: Int) {
  match mishap {
    :stray(stray, is_named_as_request) => {
      name = if is_named_as_request { number.zero_pad(32) } else { "stray {number}" }
      leave_stray(stray, "{requests()}/{name}")
    }
    :folder_removed => act(() => io.remove_tree(requests()))
    :folder_is_a_file_for_a_while => {
      act(() => io.rename(requests(), "lost {number}", durable: false))
      write(requests(), "in the way")
      wait(1s)
      delete(requests())
    }
    :folder_is_shut_for_a_while(can_be_read) => {
      write("{requests()}/{number.zero_pad(32)}", "")
      set_mode(requests(), if can_be_read { 0o500 } else { 0 })
      wait(1s)
      allow(requests())
    }
  }
}

test "whatever befalls the requests, the watcher goes on and answers" (
  first: Mishap,
  later: [Mishap; 3],
) with scenarios {
  with_museum(() => {
    make_folders(requests())
    befall(first, later.size)
    watcher = start_watcher()
    for number, mishap in later {
      befall(mishap, number)
      wait(1s)
      _ = run_ok("link R{number} reports/vase.txt")
      save("reports/vase.txt", "version {number}")
      expect watcher.exit_code() is none and place_of("R{number}") == "reports/vase.txt"
    }
  })
}

test "requests that are lost with their folder are made again" with scenarios {
  with_museum(() => {
    watcher = start_watcher()
    watcher.signal(:stop)
    linkers = ["A", "B"].map(reference => start_command("link {reference} reports/vase.txt"))
    wait(1s)
    act(() => {
      expect io.list_names(requests()).size == 2
      io.rename(requests(), "lost", durable: false)
      if each(false, true) { io.make_folders(requests(), durable: false) }
    })

    watcher.signal(:cont)
    for linker in linkers {
      expect linker.wait_for_exit(10s) == 0 and linker.stderr() == ""
    }

    save("reports/vase.txt", "mended")
    for reference in ["A", "B"] { expect place_of(reference) == "reports/vase.txt" }
  })
}

test "a watcher stops if all of saved is lost, since its locks are" with scenarios {
  with_museum(() => {
    watcher = start_watcher()
    move("home/saved", "lost")
    expect watcher.wait_for_exit(10s) == 1
  })
}

// Saves a move that only an earlier release would have followed.
fn record_move(reference: Str, path: Str, basis: matching.Basis) {
  opened = Collection.new(["/here/photos"]).open(path) else panic("the file has been put there")
  verdict: matching.Verdict = :follow(opened.read(), basis)
  _ = Store.open("home/saved").change((edit saved) => {
    examined = saved.links[reference]
    saved.apply(Finding { reference, examined, verdict, candidates: [] }, Clock.now())
  })
}

test "a link that was moved by copying keeps its file and its history" with scenarios {
  with_museum(() => {
    link_all()
    write("photos/vase.jpg", "a vase")
    delete("photos/pottery/vase.jpg")
    act(() => record_move("V", "/here/photos/vase.jpg", :only_copy) catch e { panic("{e}") })
    expect run_ok("scan") == "" and place_of("V") == "photos/vase.jpg"
    expect events_of("V") == [
      "linked by the registrar",
      "moved by copying: the only file with the same name, time and contents",
    ]
  })
}

test "a link that was followed into a backup folder stays found, and goes with it" with scenarios {
  with_museum(() => {
    _ = run_ok("link V photos/pottery/vase.jpg")
    move("photos/pottery", "photos/pottery.bak")
    act(() => record_move("V", "/here/photos/pottery.bak/vase.jpg", :same_file) catch e {
      panic("{e}")
    })

    if each(false, true) { _ = start_watcher() }
    expect run_ok("scan") == "" and place_of("V") == "photos/pottery.bak/vase.jpg"
    expect events_of("V") == ["linked by the registrar", "moved with its folder (matched by inode)"]
    make_folders("photos/archive")
    move("photos/pottery.bak", "photos/archive/pottery.bak")
    expect place_of("V") == "photos/archive/pottery.bak/vase.jpg"
  })
}

test "a crash during a scan loses no link" with scenarios {
  set_time_limit(120s)
  with_museum(() => {
    link_all()
    move("photos/pottery", "photos/ceramics")
    check_all_or_nothing("scan", reads: ["list"])
  })
}

// `misled` is how many references should have met the limits in README.md, if that's known.
fn reorganize(steps: [staff.Step], misled: Int? = none) {
  with_museum(() => {
    var museum = staff.Museum.open()
    for step in steps { museum.take_step(step) }
    museum.check()
    expect misled is none or misled == museum.misled.size
  })
}

test "whatever staff do, no reference is on the wrong file" (steps: List<staff.Step>)
    with scenarios {
  reorganize(steps)
}

test "the watcher follows any mix of renames and saves" (steps: List<staff.Step>) with scenarios {
  reorganize(steps.filter(step => step is not :upset(_)), misled: 0)
}

test "a save isn't doubted because another file changes while it's being read" with scenarios {
  steps: List<staff.Step> = [
    :check,
    :pause,
    :rename_folder(0),
    :save(0, :sets_backup_aside),
    :lunch,
    :rename(1, 5),
    :save(0, :keeps_versions),
    :lunch,
    :save(5, :deletes_document),
    :save(0, :deletes_document),
    :lunch,
    :save(0, :swaps_draft_in),
    :lunch,
    :save(0, :keeps_versions),
    :save(0, :sets_backup_aside),
  ]

  reorganize(steps, misled: 0)
}

const stop_watching: staff.Step = :upset(:kill_or_start_watcher)

test "with no watcher, a mix of renames and saves misleads only as README.md says" (
  steps: List<staff.Step>,
) with scenarios {
  reorganize([stop_watching] + steps.filter(step => step != stop_watching))
}

test "each unwatched save is tried with a move, and a newcomer in the old place" with scenarios {
  set_time_limit(120s)
  editor = each(staff.Editor.all)
  before: List<staff.Step> = each([], [:rename(0, 2)])
  place: staff.Place = if before.is_empty() { 0 } else { 2 }
  after: List<staff.Step> = each([], [:rename(place, 5)], [:rename_folder(0)])
  newcomer: List<staff.Step> =
    each([], [:rename(1, 0)], [:rename(4, 0)], [:upset(:create(0))], [:lunch, :upset(:create(0))])

  reorganize([stop_watching] + before + [:save(place, editor)] + after + newcomer)
}

test "the limits are real, and the watcher lifts them" with scenarios {
  steps: List<staff.Step> = each(
    [:save(0, :keeps_versions), :rename(0, 2)],
    [:rename(0, 2), :save(2, :keeps_versions)],
    [:save(0, :sets_backup_aside), :rename(0, 2), :upset(:create(0))],
  )

  is_watched = each(false, true)
  if is_watched {
    reorganize(steps, misled: 0)
  } else {
    reorganize([stop_watching] + steps, misled: 1)
  }
}

test "a saved document is a question too, if it's copied to where another was" with scenarios {
  with_museum(() => {
    var museum = staff.Museum.open()
    steps: List<staff.Step> = [
      stop_watching,
      :upset(:delete(0)),
      :save(1, :sets_backup_aside),
      :upset(:duplicate(1, 0)),
    ]
    for step in steps { museum.take_step(step) }
    museum.check()
    expect state_of("0") == "in doubt" and state_of("1") == "in doubt"
  })
}

test "a copy of the recorded version, put in its place, counts as a restore" with scenarios {
  reorganize([
    :upset(:kill_or_start_watcher),
    :upset(:duplicate(0, 2)),
    :save(0, :swaps_draft_in),
    :rename(0, 5),
    :rename(2, 0),
  ])
}

test "a copy isn't a restore while the edited original may be elsewhere" with scenarios {
  start: List<staff.Step> = each([], [stop_watching])
  reorganize(start + [:upset(:duplicate(0, 2)), :upset(:exchange(0, 2)), :save(2, :in_place)])
}

test "nor is it one once the watcher has seen the document go on elsewhere" with scenarios {
  steps: List<staff.Step> = each(
    [:save(0, :swaps_draft_in), :rename(0, 5), :upset(:duplicate(2, 0))],
    [:rename(0, 5), :upset(:duplicate(2, 0)), :save(5, :swaps_draft_in)],
    [:save(0, :swaps_draft_in), :upset(:exchange(0, 2))],
    [:upset(:exchange(0, 2)), :save(2, :swaps_draft_in)],
  )

  copy_it: List<staff.Step> = [:upset(:duplicate(0, 2))]
  reorganize(copy_it + steps)
}

test "however a file gets into the trash, she's asked and can choose it" with scenarios {
  set_time_limit(120s)
  (was, binned): (Path, Path) = ("photos/pottery/vase.jpg", "reports/.Trash/pottery/vase.jpg")
  with_museum(() => {
    link_all()
    way = each("alone", "with its folder", "after going missing")
    make_folders("reports/.Trash")
    if way != "with its folder" { make_folders("reports/.Trash/pottery") }
    is_watched = each(false, true)
    if is_watched { _ = start_watcher() }
    if way == "alone" {
      move(was, binned)
    } else if way == "with its folder" {
      move("photos/pottery", "reports/.Trash/pottery")
    } else {
      move(was, "on loan.jpg")
      expect state_of("V") == "missing"
      move("on loan.jpg", binned)
    }

    is_asked_first = each(false, true)
    if is_asked_first { expect state_of("V") == "in doubt" }
    is_in_sight = is_asked_first or (is_watched and way != "after going missing")
    match each("left alone", "edited", "saved with a backup", "saved", "replaced") {
      "edited" => write(binned, "a retouched vase")
      "saved with a backup" => {
        move(binned, "{binned}~")
        write(binned, "a retouched vase")
      }
      "saved" if is_in_sight => save(binned, "a retouched vase")  // Else no trace would be left.
      "replaced" => {
        make_folders("photos/pottery")
        write(was, "another vase")
        expect run_command("review").stdout.contains("may be  [1] /here/{was} (")
      }
      else => {}
    }

    expect state_of("V") == "in doubt"
    _ = run_ok("choose V {binned}")
    expect place_of("V") == binned.display()
  })
}

table Shelf | folder: Str | is_set_aside: Bool {
  finds     | "Trash"     | false
  originals | "_original" | false
  outdated  | "site.old"  | true
  shouted   | "site.OLD"  | true
  bin       | "@Recycle"  | true
}

test "she's asked just when a move adds a backup folder or the trash to the path" (
  is_watched: Bool,
  moves: [[Shelf?; 2]; 4],
) with scenarios {
  with_museum(() => {
    // Neither the listed folder's name counts, nor the file's.
    write("home/folders.json", `{"folders": ["/here/site.old"]}`)
    move("reports", "site.old")
    var path: Path = "site.old/vase.orig", above = List<Shelf>()
    move("site.old/vase.txt", path)
    _ = run_ok("link R {path}")
    if is_watched { _ = start_watcher() }
    for drawn in moves {
      shelves = drawn.filter_map(shelf => shelf)
      var folder: Path = "site.old"
      for shelf in shelves { folder = "{folder}/{shelf.folder}" }
      make_folders(folder)
      move(replace(edit path, "{folder}/vase.orig"), path)
      if shelves.any(shelf => shelf.is_set_aside and not above.has(shelf)) {
        expect run_command("review").stdout.lines().first()
          == "R is in doubt: the file is now in a backup folder or the trash"
        _ = run_ok("choose R {path}")
      }

      expect place_of("R") == path.display()
      above = shelves
    }
  })
}

test "a file that can't be read keeps its link, and the rest still work" with scenarios {
  with_museum(() => {
    link_all()
    write("reports/copy.jpg", "a vase")
    if each(false, true) { _ = start_watcher() }
    private: Path = each("photos/pottery/vase.jpg", "photos/pottery", "photos")
    forbid(private)
    move("reports/vase.txt", "reports/1921.4.txt")
    expect run_command("scan").exit_code == 3 and place_of("R") == "reports/1921.4.txt"
    expect state_of("V") == "unreadable"
    expect run_command("review").stdout.starts_with("V can't be checked\n")
    expect run_command("where V") is CommandResult { exit_code: 1, stdout: "", .. }
    expect run_command("link W photos/pottery/vase.jpg").exit_code == 1
    allow(private)
    expect place_of("V") == "photos/pottery/vase.jpg" and events_of("V").size == 1
  })
}

test "a moved file that can't be read doesn't lose its reference to a copy" with scenarios {
  with_museum(() => {
    link_all()
    move("reports/vase.txt", "reports/private.txt")
    forbid("reports/private.txt")
    write(each("reports/vase.txt", "reports/copy.txt"), "cracked")
    expect run_command("scan").exit_code == 3 and events_of("R").size == 1
    expect run_command("where R") is CommandResult { exit_code: 3, stdout: "", .. }
  })
}

test "a file in a folder that can't be read is missing until it can" with scenarios {
  with_museum(() => {
    link_all()
    move("reports/vase.txt", "photos/pottery/vase.txt")
    forbid("photos/pottery")
    expect state_of("R") == "missing"
    allow("photos/pottery")
    expect place_of("R") == "photos/pottery/vase.txt"
  })
}

test "a copy that can't be read isn't offered until it can" with scenarios {
  with_museum(() => {
    put_report_in_doubt()
    write("reports/three.txt", "cracked")
    forbid("reports/three.txt")
    expect run_command("review").stdout.count("may be") == 2
    allow("reports/three.txt")
    expect run_command("review").stdout.count("may be") == 3
  })
}

test "a watched save is remembered until the new document can be read" with scenarios {
  with_museum(() => {
    link_all()
    watcher = start_watcher()
    save("reports/vase.txt", "mended")
    forbid("reports/vase.txt")
    wait(2m)
    expect state_of("R") == "unreadable" and watcher.stderr().count("can't check") == 1
    allow("reports/vase.txt")
    expect place_of("R") == "reports/vase.txt"
    expect events_of("R")[1..] == ["saved as a new file, seen as it happened"]
  })
}

test "a link that the watcher couldn't check at first is followed once it has" with scenarios {
  with_museum(() => {
    link_all()
    forbid("photos/pottery")
    _ = start_watcher()
    allow("photos/pottery")
    expect place_of("V") == "photos/pottery/vase.jpg"
    expect run_ok("scan") == ""
    save("photos/pottery/vase.jpg", "a retouched vase")
    expect place_of("V") == "photos/pottery/vase.jpg"
  })
}

test "a save is seen soon after its file or folder becomes readable" with scenarios {
  with_museum(() => {
    link_all()
    private: Path = each("photos/pottery/vase.jpg", "photos/pottery")
    set_mode(private, each(0, 0o311))
    _ = start_watcher()
    allow(private)
    wait(3s)
    save("photos/pottery/vase.jpg", "a retouched vase")
    expect place_of("V") == "photos/pottery/vase.jpg"
  })
}

test "the watcher doesn't vouch for a file in a folder that it couldn't watch" with scenarios {
  with_museum(() => {
    make_folders("photos/private")
    move("photos/pottery", "photos/private/pottery")
    _ = run_ok("link V photos/private/pottery/vase.jpg")
    set_mode("photos/private", 0o311)  // It can be passed through, but not listed.
    _ = start_watcher()
    move("photos/private/pottery/vase.jpg", "photos/private/pottery/amphora.jpg")
    move("photos/private/pottery/urn.jpg", "photos/private/pottery/vase.jpg")
    allow("photos/private")
    move("photos/private", "photos/public")
    wait(100ms)
    save("photos/public/pottery/vase.jpg", "a retouched urn")
    wait(3s)
    expect state_of("V") == "in doubt"
  })
}
